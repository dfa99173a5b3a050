// Works out a program's options in each of its versions.
import ./catalog { Catalog }
import ./definition { Definition, TableError }
import ./report { Refusal }

pub data Release { version: Text, catalog: Catalog }

// Oldest first.
pub type History { releases: List<Release> } where not releases.is_empty()

pub fn History.new(given: Definition) -> History fails TableError {
  var catalog = Catalog(given.options)
  var releases: List<Release> = [Release { version: given.version, catalog }]
  for version in given.later_versions {
    if releases.any(release => release.version == version.name) {
      fail :duplicate_version(version.name)
    }

    for change in version.changes {
      match change {
        :add(option) => catalog.add(option)
        :rename(rename) => catalog.rename(rename.option, rename.to)
      }
    }

    releases.push(Release { version: version.name, catalog })
  }

  History { releases }
}

pub fn History.latest_version(self) -> Str { @releases[@releases.size - 1].version }

// The releases from one version to another, including both.
pub fn History.between(self, from: Str, to: Str) -> [Release] fails Refusal {
  first = @position_of(from)
  last = @position_of(to)
  if first > last { fail :backward(from, to) }
  @releases[first..last + 1]
}

fn History.position_of(self, version: Str) -> Size fails Refusal {
  @releases.find_where(release => release.version == version) else fail :unknown_version(version)
}
