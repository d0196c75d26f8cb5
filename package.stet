stet 55 sha384:26ddffcae810c9e652173bd82c143449b901fbec22662ef3d37be99e9c436ea6b13803723d2f2c6d0cbd96cded67af8a

folder src/logs restricted
folder src/training restricted
folder src/report restricted

// All that this program may access. If its code needs more, stet check says what to add.
limits src/main.stet
  // To tell where a link ends, it has to be followed. Under a narrower limit, one that leads out
  // makes the runtime print advice for programmers. src/folders.stet keeps logs to their folder.
  may read anything
  may edit $--save
  only src/folders may use system.Path.any_links
