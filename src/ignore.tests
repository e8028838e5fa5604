import ./groups { Kind }

fn full_path(path: Text) -> Text { Ignored([path], "/tmp/app").folders[0].path() }

test "a path starts from the current folder, and loses its dots and extra slashes" {
  path = each("cache", "./cache/", "nowhere/../cache", "/tmp/app//cache", "../app/cache/.")
  expect full_path(path) == "/tmp/app/cache"
}

test "nothing is above the root" {
  expect full_path(each("/", "//", "/..", "../..", "../../../..")) == "/"
  expect full_path("../../../var") == "/var"
}

expect full_path(".") == "/tmp/app"
expect Ignored(["cache"], "/").folders[0].path() == "/cache"

test "any other name stays as it is" {
  name = each("*", "...", ".a", "..a", " ", "~", "é")
  expect full_path(name) == "/tmp/app/{name}"
}

fn covers(path: Text, folder: Str, kind: Kind = :file) -> Bool {
  Ignored([path], "/tmp/app").covers(Group { kind, folder })
}

test "a folder covers every kind in it and below it" {
  expect covers("cache", each("/tmp/app/cache", "/tmp/app/cache/a/b"), each(Kind.all))
}

test "it goes by whole names, from the root" {
  other = each("/tmp/app/cache2", "/tmp/app/cach", "/tmp/app/Cache", "/tmp/app", "/a/tmp/app/cache")
  expect not covers("cache", other)
}

test "a star is an ordinary character" {
  expect not covers("jobs/*", "/tmp/app/jobs/j1")
  expect covers("jobs/*", "/tmp/app/jobs/*")
}

test "the root covers all that has a folder, and nothing covers the rest" {
  expect covers("/", each("/", "/dev", "/tmp/app"))
  expect not covers(each("/", "."), "", each(Kind.all))
}

test "of several folders, the first covers a group, and not the nearest" {
  ignored = Ignored(["/c/a", "/c", "/c/a/b", "/c"], "/")
  (folder, first) = each(("/c/a/b", 0), ("/c/a", 0), ("/c/b", 1), ("/c", 1))
  expect ignored.first_to_cover(Group { kind: :file, folder }) == first
}

test "with no folders, nothing is covered" (group: Group) { expect not no_folders.covers(group) }
