#include "native/invoicing_rt.c"
#include "native/invoicing_try.c"
