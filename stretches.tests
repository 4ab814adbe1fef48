import ./helpers { jan_days }

fn runs(letters: Str) -> List<Period> {
  cut(jan_days(1, letters.size), letters.bytes).map(stretch => stretch.period)
}

test runs {
  "a"      => [jan_days(1, 1)]
  "aaaa"   => [jan_days(1, 4)]
  "abbbc"  => [jan_days(1, 1), jan_days(2, 4), jan_days(5, 5)]
  "aabbaa" => [jan_days(1, 2), jan_days(3, 4), jan_days(5, 6)]
}
