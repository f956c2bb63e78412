stet 55 sha384:26ddffcae810c9e652173bd82c143449b901fbec22662ef3d37be99e9c436ea6b13803723d2f2c6d0cbd96cded67af8a

// All that this program may access.
limits src/main.stet
  may edit $--out, derby.wav, $--envelope
  // These are only compared with --out and --envelope, to keep the printout away from both.
  may read /dev/stdout, /dev/stderr, /dev/null, /dev/tty
