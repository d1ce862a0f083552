#include "lib/matcher_rt.c"
#include "lib/matcher_try.c"
