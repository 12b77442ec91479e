// Numbers the announcements of each view, since a lying primary may send several that differ.
import ./evidence { NewView }
import ./protocol { View }

// Each view's versions count from 1.
pub data Version { view: View, number: Size }

pub type Versions { by_view: Map<View, List<NewView>> = Map() }

pub fn Versions.new() -> Versions { Versions {} }

// Gives a new view the next number, or returns none if it has one already.
pub fn Versions.add(edit self, new_view: NewView) -> Version? {
  claim (result is none) == ((old self).find(new_view) is not none)
  claim @find(new_view) is not none
  claim if result is some(added) { @get(added) == new_view and (old self).get(added) is none }

  // A version never comes to mean something else, and no other is added.
  claim every version: Version {
    result == version or @get(version) == (old self).get(version)
  }

  edit sent = @by_view.get_or_insert(new_view.view, [])
  if sent.has(new_view) { return none }
  sent.push(new_view)
  Version { view: new_view.view, number: sent.size }
}

pub fn Versions.find(self, new_view: NewView) -> Version? {
  claim if result is some(version) { version.view == new_view.view and @get(version) == new_view }

  index = try (try @by_view.get(new_view.view)).find(new_view)
  Version { view: new_view.view, number: index + 1 }
}

pub fn Versions.get(self, version: Version) -> read NewView? {
  (try @by_view.get(version.view)).get(version.number - 1)
}
