# For the scripts in test/, which run side by side. Each sets `lib` to a folder of its own, and then
# includes this to build the library there.
stet build --lib c booking.stet -o "$lib"
cc -O2 -c "$lib/booking_rt.c" -o "$lib/booking_rt.o"
cc -O2 -c "$lib/booking_try.c" -o "$lib/booking_try.o"

# Builds a caller, such as test/cpp/load.cpp as dist/load.
build() {
  c++ -std=c++17 -O2 -Wall -Wextra -Werror -I"$lib" -Ihosts/cpp "$1" \
    "$lib/booking_rt.o" "$lib/booking_try.o" "$lib/libbooking.a" -pthread -o "dist/$(basename "$1" .cpp)"
}
