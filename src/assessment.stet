// Whether a cloth may be started from a design, and with which files.
import error
import ./checks
import ./fitting { needs }
import ./originals { Snapshot }
import ./plan { Files }
import ./report { Verdict, is_verdict_for }
import ./state { Manifest }
import ./versions

// What the check found of one version of a design. `listed` are the hashes of the `checked` texts.
// Only `of` makes one, so a verdict can't be made up, or moved to other files.
pub type Assessment {
  pub readonly version: Text,
  pub readonly listed: Manifest,
  pub readonly checked: ProofOnly<Files>,
  pub readonly verdict: Verdict,
  file_names: List<Text>,
}
  claim is_verdict_for(@verdict, @checked)
  claim if @verdict is not :inconsistent {
    every name: Text {
      @file_names.has(name) == needs(@checked, name)
        and if needs(@checked, name) { @listed.has(name) }
    }
  }

pub fn of(snapshot: Snapshot) -> Assessment {
  claim result.version == snapshot.version
  claim identical(result.listed, snapshot.listed) and identical(result.checked, snapshot.files)

  check = report.check(snapshot.files)
  Assessment {
    version: snapshot.version,
    listed: snapshot.listed,
    checked: proof_only(snapshot.files),
    verdict: check.verdict(),
    file_names: if check is :dyed(dyed) { dyed.file_names } else { [] },
  }
}

// The design still has the files that were checked. It's right, or else its flaws are accepted.
pub spec fn Assessment.allows(self, current: Manifest, accept_flaws: Bool) -> Bool {
  current == @listed and (@verdict is :right or (accept_flaws and @verdict is :wrong | :unknown))
}

// `files` has every file that the checked cloth needs, under the hash that was checked, and no
// other.
pub spec fn Assessment.is_needed_part(self, files: Manifest) -> Bool {
  every name: Text {
    files.has(name) == needs(@checked, name)
      and if files.has(name) { files.get(name) == @listed.get(name) }
  }
}

// Returns the files for a new cloth, given those that its design has now. Otherwise fails with 409.
pub fn Assessment.files_to_start(self, current: Manifest, accept_flaws: Bool) -> Manifest {
  claim succeeds == @allows(current, accept_flaws)
  claim if succeeds { @is_needed_part(result) }

  if current != @listed { fail versions.changed() }
  match @verdict {
    :right => {}
    :inconsistent => fail checks.inconsistent()
    :wrong | :unknown => if not accept_flaws {
      fail error.conflict(
        "the design's verdict is {@verdict}, so starting it takes accept_flaws",
        code: "flawed",
      )
    }
  }

  current.filter((name, _) => @file_names.has(name))
}
