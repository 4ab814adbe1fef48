module invoicing

go 1.24
