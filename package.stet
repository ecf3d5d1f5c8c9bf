stet 55 sha384:26ddffcae810c9e652173bd82c143449b901fbec22662ef3d37be99e9c436ea6b13803723d2f2c6d0cbd96cded67af8a

// All that this program may access. If its code needs more, stet check says what to add.
limits src/main.stet
  // A job may have to go beside its folder, as JOB-2. `$1/..` would deny that just when JOB is a
  // link whose folder has gone, and would deny a --stock-from that's a link.
  // The claims at the top of src/main.stet say which folder it changes.
  may edit anything
  only src/main, src/home, src/storage may use files
  only src/home may use system.any_path
