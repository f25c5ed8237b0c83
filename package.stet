stet 55

// The caller chooses the campus's folder, so it can't be named here.
limits
  may read anything
  only src/disk may use files
  only src/campus may use src/disk.list_folders, src/disk.list_files, src/disk.read_file
