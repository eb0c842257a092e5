// A small design that comes out right, for other tests to start from.

pub const dyes = "white + yellow = yellow\nwhite + blue = blue\nyellow + blue = green\n"
pub const chart = "w = white\ny = yellow\ng = green\nb = blue\n\n1....2\n.wygb.\n.wygb.\n3.....\n"

pub const baths = """
  cloth white
  wax first.txt
  dye yellow
  wax second.txt
  remove scrape.txt
  dye blue
  """

// Each layer has other margins than the chart.
pub const first = "........\n..1....2\n...#..#.\n...#..#.\n..3.....\n"
pub const second = "1....2\n..#...\n..#...\n"
pub const scrape = "...2\n..#.\n..#.\n"

// The second layer with one cell left bare, which then comes out green and not yellow.
pub const leaky_second = "1....2\n..#...\n......\n"
pub const flipped_second = "2....1\n...#..\n...#..\n"

pub fn files() -> Map<Text, Text> {
  Map.of_pairs([
    ("dyes.txt", dyes),
    ("chart.txt", chart),
    ("baths.txt", baths),
    ("first.txt", first),
    ("second.txt", second),
    ("scrape.txt", scrape),
  ])
}

pub fn files_with(name: Str, text: Str) -> Map<Text, Text> {
  var changed = files()
  changed[name] = text
  changed
}

// README.md's example.
pub fn flower() -> Map<Text, Text> {
  Map.of(example, ((name, bytes)) => (copy name, bytes.utf8_lossy()))
}

const example = embed "../example/"
