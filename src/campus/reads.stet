// Ties racks to what has been read from the campus's folder, in terms for the claims.

part of campus

// The racks are those in the files of the picked site, and of each site that its cables lead to.
// None of them is made up or left out, and those sites' strays are all backups.
pub spec fn are_racks_for(campus: Path, racks: [Rack], site: Str) -> Bool {
  (every rack in racks {
    was_read(campus, rack) and has_whole_site(campus, racks, rack.site)
  })
    and has_whole_site(campus, racks, site)
    and any list_folders(from) returned folders {
      from == campus and has_sites_reached(campus, racks, site, folders)
    }
}

// These are sites that none of the racks is at, and every other site was read whole.
pub spec fn are_unread(campus: Path, unread: [Text], racks: [Rack]) -> Bool {
  (every rack in racks { not unread.has(rack.site) }) and any list_folders(from) returned folders {
    from == campus and (every name in unread { folders.has(name) }) and every name: Name {
      if folders.has(name) { unread.has(name) or has_whole_site(campus, racks, name) }
    }
  }
}

spec fn has_sites_reached(campus: Path, racks: [Rack], site: Str, folders: [Text]) -> Bool {
  cables = rules.cables_in(racks)
  every port: Port {
    if rules.has_cable(cables, port)
        and rules.is_reached(cables, site, port)
        and folders.has(port.site) {
      has_whole_site(campus, racks, port.site)
    }
  }
}

spec fn was_read(campus: Path, rack: Rack) -> Bool {
  any read_file(from, site, file) returned bytes {
    from == campus and is_file_of(rack, site, file) and is_saved_as(rack, bytes.utf8_lossy())
  }
}

// A blank text is no rack's, since it's what a crash leaves in place of one.
spec fn is_saved_as(rack: Rack, text: [u8]) -> Bool {
  opaque
  format.is_rack_in(rack, text) and any c in utf8_chars(text) { not is_blank_char(c) }
}

spec fn has_whole_site(campus: Path, racks: [Rack], site: Str) -> Bool {
  any list_files(from, listed) returned files {
    from == campus and listed == site and leaves_no_rack_out(racks, site, files)
  }
}

spec fn leaves_no_rack_out(racks: [Rack], site: Str, files: [Text]) -> Bool {
  opaque
  has_each_file(racks, site, files) and has_each_rack_named(files, files)
}

spec fn has_each_file(racks: [Rack], site: Str, files: [Text]) -> Bool {
  every file in files {
    if file_rules.must_be_read(file) {
      any rack in racks { is_file_of(rack, site, file) }
    }
  }
}

// Each rack that one of the files is named for, in whichever folder, has its own file in the
// listing.
spec fn has_each_rack_named(files: [Text], listing: [Text]) -> Bool {
  opaque
  every file in files {
    every name: Name {
      if file_rules.is_named_for(file, name) {
        any own in listing { file_rules.is_own_file(own, name) }
      }
    }
  }
}

spec fn is_file_of(rack: Rack, site: Str, file: Str) -> Bool {
  site == rack.site and file_rules.is_own_file(file, rack.name)
}
