# Writes the trace of a job that grows a buffer for each request, and keeps them all.
#
#     awk -v requests=1000 -v doublings=2 -v seed=1 -f buffers.awk
#
# The seed only decides addresses: those of the blocks, which use all 64 bits, those of the frames,
# and whether a realloc moves. Each request also frees null, and a block from before the recording.
function new_address() {
  return sprintf("0x%04x%04x%08x", rand() * 65536, rand() * 65536, ++address_count)
}

function path(name) {
  return sprintf("0x%x;%s+0x%x", 4096 * seed + int(rand() * 4), name, seed)
}

BEGIN {
  srand(seed)
  for (request = 0; request < requests; request++) {
    thread = "worker" request % 3
    header = new_address()
    printf "alloc %s %s 8 %s\n", thread, header, path("read_header")
    printf "free %s %s\nfree %s 0\nfree %s %s\n", thread, header, thread, thread, new_address()
    buffer = 0
    for (step = 0; step <= doublings; step++) {
      grown = step > 0 && rand() < 0.5 ? buffer : new_address()
      printf "realloc %s %s %s %d %s\n", thread, buffer, grown, 16 * 2 ^ step, path("grow")
      buffer = grown
    }
  }
}
