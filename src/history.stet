// Works out a program's options in each of its versions.
import ./catalog { Catalog }
import ./definition { Definition, TableError }
import ./migration { Step }
import ./report { Refusal }
import ./splitting { SplitRule }

// `steps` bring a command here from the release before.
pub data Release { version: Text, catalog: Catalog, steps: List<Step> }

// Oldest first.
pub type History { releases: List<Release> } where not releases.is_empty()

pub fn History.new(given: Definition) -> History fails TableError {
  var catalog = Catalog(given.options)
  var releases: List<Release> = [Release { version: given.version, catalog, steps: [] }]
  for version in given.later_versions {
    if releases.any(release => release.version == version.name) {
      fail :duplicate_version(version.name)
    }

    var steps = List<Step>()
    for change in version.changes {
      match change {
        :add(option) => catalog.add(option)
        :rename(rename) => catalog.rename(rename.option, rename.to)
        :split(split) => {
          option = catalog.id_of(split.option)
          steps.push(Step { option, action: :split(SplitRule(split, catalog)) })
          if split.into.all(part => catalog.id_of(part.option) != option) {
            _ = catalog.remove(split.option)
          }
        }
        :retire(retire) =>
          steps.push(Step { option: catalog.remove(retire.option), action: :retire(retire.advice) })
      }
    }

    releases.push(Release { version: version.name, catalog, steps })
  }

  History { releases }
}

pub fn History.latest_version(self) -> Str { @releases[@releases.size - 1].version }

pub spec fn History.catalog_of(self, version: Str) -> Catalog? {
  @releases.first_where(release => release.version == version)?.catalog
}

// The releases from one version to another, including both.
pub fn History.between(self, from: Str, to: Str) -> [Release] fails Refusal {
  claim if succeeds {
    result.size > 0 and identical(@catalog_of(from), some(result[0].catalog))
  }

  claim if succeeds {
    result[0].version == from
      and result[result.size - 1].version == to
      and any start in 0..=@releases.size - result.size {
        identical(result, @releases[start..start + result.size])
      }
  }

  claim if succeeds and from == to { result.size == 1 }

  first = @position_of(from)
  last = @position_of(to)
  if first > last { fail :backward(from, to) }
  @releases[first..last + 1]
}

fn History.position_of(self, version: Str) -> Size fails Refusal {
  @releases.find_where(release => release.version == version) else fail :unknown_version(version)
}
