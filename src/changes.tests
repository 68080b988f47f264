import ./samples { region }

fn pages(changes: [Change]) -> List<(Kind, Int, Int)> {
  changes.map(change => (change.kind, change.start / 4096, change.end / 4096))
}

test "a region that grew gives only its new part" {
  expect pages(between([region(4, 6)], [region(2, 6)])) == [(:mapped("rw-p", :locked), 2, 4)]
}

test "a split or a merge is no change" {
  expect between([region(1, 5)], [region(1, 2), region(2, 5)]).is_empty()
  expect between([region(1, 2), region(2, 5)], [region(1, 5)]).is_empty()
}

test "unlocking the middle of a region gives just the middle" {
  split = [region(1, 2), region(2, 3, :unlocked), region(3, 5)]
  expect pages(between([region(1, 5)], split)) == [(:lock_changed(:unlocked), 2, 3)]
}

test "pages that come into RAM or leave it are changes" {
  touched = Region { ..region(1, 5), resident_kib: 8 }
  expect pages(between([region(1, 5)], [touched])) == [(:paged_in(8), 1, 5)]
  expect pages(between([touched], [region(1, 5)])) == [(:paged_out(8), 1, 5)]
}

// One locked region, whose heading ends with "OFFSET DEVICE INODE NAME".
fn file_region(source: Str) -> List<Region> {
  procfs.parse_smaps("1000-3000 r--s {source}\nRss: 8 kB\nVmFlags: lo\n")
}

test "the next part of a file is a new mapping, though it has the same addresses" {
  expect pages(between(file_region("0 fe:00 7 /route"), file_region("2000 fe:00 7 /route")))
    == [(:unmapped, 1, 3), (:mapped("r--s", :locked), 1, 3)]
}

test "deleting a file doesn't change its mapping" {
  expect between(file_region("0 fe:00 7 /route"), file_region("0 fe:00 7 /route (deleted)"))
    .is_empty()
}

// What a page holds. `first_page` is the page of the file that would be at address zero.
table Source   | id: Str   | first_page: Int {
  anonymous    | "00:00 0" | 0
  file         | "fe:00 7" | 0
  later_part   | "fe:00 7" | 1
  other_inode  | "fe:00 8" | 0
  other_device | "fe:01 7" | 0
}

// The model describes each page by itself.
data Page { source: Source, is_renamed: Bool, is_writable: Bool, is_locked: Bool }

fn Page.name(self) -> Text {
  if @source == :anonymous {
    return if @is_renamed { "[anon:pool]" } else { "" }
  }

  if @is_renamed { "/file (deleted)" } else { "/file" }
}

fn Page.access(self) -> Text {
  if @is_writable { "rw-p" } else { "r--p" }
}

fn Page.lock(self) -> Lock {
  if @is_locked { :locked } else { :unlocked }
}

// Equal neighbors make one region, as they do in Linux.
fn regions_of(space: [Page?]) -> List<Region> {
  var smaps = "", end = 0
  for neighbors in space.chunks_by(slot => slot) {
    start = end
    end += neighbors.size * 4096
    page = neighbors[0] else continue
    offset = if page.source == :anonymous { 0 } else { page.source.first_page * 4096 + start }
    smaps.add("{start.hex(1)}-{end.hex(1)} {page.access()} {offset.hex(8)} {page.source.id} ")
    smaps.add("{page.name()}\nRss: 0 kB\nVmFlags: {if page.is_locked { "lo" } else { "" }}\n")
  }

  procfs.parse_smaps(smaps)
}

fn page_changes(earlier: Page?, later: Page?) -> List<(Kind, Text)> {
  var expected = List<(Kind, Text)>()
  is_replaced = earlier?.source != later?.source
  if earlier is some(was) and is_replaced { expected.push((:unmapped, was.name())) }
  now = later else return expected
  if is_replaced {
    return expected + [(:mapped(now.access(), now.lock()), now.name())]
  }

  was = earlier else panic("a page that wasn't replaced was there before")
  if was.is_locked != now.is_locked { expected.push((:lock_changed(now.lock()), now.name())) }
  if was.is_writable != now.is_writable {
    expected.push((:access_changed(was.access(), now.access()), now.name()))
  }

  expected
}

test "the changes agree with a comparison of each page" (space: List<(Page?, Page?)>) {
  changes = between(regions_of(space.map(page => page.0)), regions_of(space.map(page => page.1)))
  for at, (earlier, later) in space {
    here = changes.filter(change => change.start <= at * 4096 < change.end)
    expect here.map(change => (change.kind, change.name)) == page_changes(earlier, later)
  }
}
