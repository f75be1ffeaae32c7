// A library with the header, for test/host.c to load.
#include "stackdepth.h"
