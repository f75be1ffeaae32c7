stet 55 sha384:26ddffcae810c9e652173bd82c143449b901fbec22662ef3d37be99e9c436ea6b13803723d2f2c6d0cbd96cded67af8a

// All that this program may access. If its code needs more, stet check says what to add.
limits src/main.stet
  may read args, /proc
  may edit $--out, $TMPDIR, /tmp
  // The socket is always in a new private folder, though check warns that it loses track of it.
  may listen on $TMPDIR, /tmp
  may run anything
  only src/record may use exec.any_program
  only src/address_space may use src/page_table.stet

// The kernel shows no other process's page table to a sandbox.
foreign src/page_table trusted
