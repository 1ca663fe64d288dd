// Link this into a test to run the library's code for x86-64 processors that lack AVX2.
#include <stdint.h>

// The archive calls this as it loads, with a bit for each feature that it found. It isn't in the
// header, so test/versions.sh checks that it still has this effect.
void clash_stet_set_processor_level(uint64_t level);

// The archive's constructor has a priority, so it runs before this one.
__attribute__((constructor)) static void forget_the_features(void) {
  clash_stet_set_processor_level(0);
}
