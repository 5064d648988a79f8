stet 55 sha384:26ddffcae810c9e652173bd82c143449b901fbec22662ef3d37be99e9c436ea6b13803723d2f2c6d0cbd96cded67af8a

// All that this program may access. If its code needs more, stet check says what to add.
limits src/main.stet
  may edit args
  // Only to tell which files the standard streams are, to lock them if they're pipes
  // (src/pipes.stet), and to look for hard links beside the input and the output
  // (src/protection.stet). There's no narrower way to name those folders.
  may read anything
  only src/protection may use other opt-outs
