// For tests: stands in for glibc's allocator, so that memory can run short at a chosen point. That
// reaches the library, the header and the C++ runtime alike. Include it in just one source file.
#pragma once

#include <malloc.h>

#include <atomic>
#include <cerrno>
#include <climits>

namespace scarce {

// The bytes in use, and the most that may be.
inline std::atomic<long> used = 0, limit = LONG_MAX;

// While `is_counting`, allocations are numbered from 0, and those in this range fail.
inline std::atomic<bool> is_counting = false;
inline std::atomic<long> count = 0, first_to_fail = LONG_MAX, last_to_fail = LONG_MAX;

inline long size_of(void *block) { return static_cast<long>(malloc_usable_size(block)); }

template <class Allocate> void *allocate(std::size_t size, void *replaced, Allocate call) {
  const long number = is_counting ? count++ : -1, freed = size_of(replaced);
  if ((first_to_fail <= number && number <= last_to_fail) || static_cast<long>(size) - freed > limit - used) {
    errno = ENOMEM;
    return nullptr;
  }

  void *block = call();
  used += size_of(block) - freed;
  return block;
}

}  // namespace scarce

extern "C" {

void *__libc_malloc(std::size_t size);
void *__libc_calloc(std::size_t count, std::size_t size);
void *__libc_realloc(void *block, std::size_t size);
void __libc_free(void *block);

void *malloc(std::size_t size) noexcept {
  return scarce::allocate(size, nullptr, [=] { return __libc_malloc(size); });
}

void *calloc(std::size_t count, std::size_t size) noexcept {
  return scarce::allocate(count * size, nullptr, [=] { return __libc_calloc(count, size); });
}

void *realloc(void *block, std::size_t size) noexcept {
  return scarce::allocate(size, block, [=] { return __libc_realloc(block, size); });
}

void free(void *block) noexcept {
  scarce::used -= scarce::size_of(block);
  __libc_free(block);
}

}  // extern "C"
