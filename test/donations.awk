# Writes the trace of a donation site, whose workers take turns at random.
#
#     awk -v build=old -v donations=1000 -v workers=4 -f donations.awk
#
# For each donation, the new build keeps the session, makes the receipt 32 bytes larger, logs five
# audit entries in place of three, and adds a fraud score. Its addresses are different too.
function allocate(thread, size, path) {
  address = spare > 0 ? spares[spare--] : (last_address += 16)
  printf "alloc %s 0x%x %d main+0x%x;%s\n", thread, address, size, offset, path
  return address
}

function release(thread, address) {
  printf "free %s 0x%x\n", thread, address
  spares[++spare] = address
}

# Does one stage of a worker's donation, and returns whether that was the last.
function advance(worker, stage, number) {
  if (stage == 0) request[worker] = allocate(worker, 300 + number * 7919 % 2000, "serve;read_request")
  else if (stage == 1) session[worker] = allocate(worker, 200, "serve;open_session")
  else if (stage == 2) { if (is_new) allocate(worker, 24, "serve;donate;score_fraud") }
  else if (stage <= 7) { if (is_new || stage <= 5) allocate(worker, 48, "serve;donate;audit") }
  else if (stage == 8) allocate(worker, 100 + number * 31 % 400 + 32 * is_new, "serve;donate;receipt")
  else if (stage == 9) { if (!is_new) release(worker, session[worker]) }
  else release(worker, request[worker])
  return stage == 10
}

BEGIN {
  is_new = build == "new"
  srand(1 + is_new)
  last_address = is_new ? 268435456 : 4096
  offset = is_new ? 95 : 63
  allocate("main", 65536, "load_config")
  while (finished < donations) {
    worker = "worker" int(rand() * workers)
    if (!stages[worker]) {
      if (started == donations) continue
      numbers[worker] = started++
    }

    if (advance(worker, stages[worker]++ + 0, numbers[worker])) {
      stages[worker] = 0
      finished++
    }
  }

  for (page = 0; page < 500; page++) allocate("main", 4096, "write_summary")
}
