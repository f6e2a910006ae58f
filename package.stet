stet 55 sha384:26ddffcae810c9e652173bd82c143449b901fbec22662ef3d37be99e9c436ea6b13803723d2f2c6d0cbd96cded67af8a

// All that this program may access. If its code needs more, stet check says what to add.
limits src/main.stet
  // Beyond --folder and --rules, it only asks where a symbolic link or --report leads, and for
  // --report, lists the folders behind such links. It opens /dev/tty to see if there's a terminal,
  // and lists /proc to pass on a signal there.
  may read anything
  may edit $--report
  may run $1 *
  only src/exporter may use exec.any_program
  only src/symlinks may use system.Path.any_links
  only src/report_file may use file_details.resolve_link
  only src/aliases may use system.Path.parent, system.any_path
  only src/aliases, src/follower, src/index_reader, src/main, src/report_file, src/shared_group, src/surveyor, src/symlinks may use files.read
  only src/report_file may use files except files.read
