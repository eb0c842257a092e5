// Downloading a whole set of files as a ZIP.
import tasks
import server/scenarios { kill, start }
import ../sample
import ../unzip
import ./helpers { add_cloth, add_design, save, unpacked, with_flower, with_sample }

test "a download is the whole set as it was uploaded, and only if it fits together" with scenarios {
  with_sample((ann, _, design) => {
    save(ann, design, "spare.txt", "9#")
    download = ann.get("{design}/originals")
    expect unzip.unpack(download.bytes()) == sample.files()
    expect download.header("x-design-version") == ann.get(design).text_at("version")

    save(ann, design, "second.txt", sample.flipped_second)
    expect ann.get("{design}/originals").text_at("error") == "inconsistent"
    expect ann.delete("{design}/files/second.txt").status() == 204
    expect ann.get("{design}/originals").status() == 409
  })
}

test "a download never mixes versions, even while files are being replaced" with scenarios {
  with_sample((ann, _, design) => {
    var middle = sample.files_with("second.txt", sample.leaky_second), last = copy middle
    last["first.txt"] = "1#"
    simulate(only: [], () => {
      _ = tasks.map_index(3, task => {
        if task == 0 {
          for name in ["second.txt", "first.txt"] { save(ann, design, name, last[name]) }
        } else {
          for _ in 0..2 {
            expect [sample.files(), middle, last].has(unpacked(ann, design))
          }
        }
      })
    })
  })
}

test "every ZIP of one version has the same bytes, with its files in the order of their names"
    with scenarios {
  with_flower((ann, workshop, design) => {
    first = ann.get("{design}/originals").bytes()
    expect unzip.unpack(first).keys()
      == ["baths.txt", "chart.txt", "dyes.txt", "heart.txt", "petals.txt", "tips.txt"]

    files = sample.flower()
    save(ann, design, "chart.txt", files["chart.txt"])
    second = add_design(ann, workshop, Map.of(files.keys().reversed(), name => (name, files[name])))
    paths = [design, second, add_cloth(ann, design), add_cloth(ann, second)]
    for path in paths { expect ann.get("{path}/originals").bytes() == first }

    kill()
    start([])
    for path in paths { expect ann.get("{path}/originals").bytes() == first }
  })
}
