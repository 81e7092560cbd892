stet 55 sha384:26ddffcae810c9e652173bd82c143449b901fbec22662ef3d37be99e9c436ea6b13803723d2f2c6d0cbd96cded67af8a

// The table may be in any folder, and a limit can't name the folder of an argument. The claims in
// src/main.stet and src/folder.stet say which files are changed there.
limits src/main.stet
  may edit anything
  only src/folder, src/logbook may use files except files.read
