stet 55

// The caller chooses the campus's folder, so it can't be named here.
limits
  may read anything
  only src/campus may use files
