// What a salon sells. All prices are in whole yen, and before tax unless the menu says otherwise.
import json { Json }

pub type Yen = Int where 0 <= it
pub type Percent = Int where 0 <= it <= 100
pub type NailCount = Int where 0 <= it <= 10
pub type Minutes = Size
pub type Period = Minutes where 1 <= it

// A sum of prices or of minutes. It's wide enough that no menu or order can overflow it, as
// bounds.stet explains.
pub type Total = i128

pub type Kind = color | painting | stone

// Something that goes on one nail as one layer.
pub data Decoration { name: Text, kind: Kind, price: Yen, minutes: Minutes }

// What an allowance's count applies to: both hands together, each nail, or each of the set's art
// nails.
pub type Per = design | nail | art_nail

// One line of what a set includes, such as "any four paintings or pearls".
pub data Allowance {
  count: Size,
  kinds: List<Kind> = [],
  decorations: List<Text> = [],
  per: Per = :design,
} where kinds.size > 0 or decorations.size > 0, "must list kinds or decorations"

pub fn Allowance.admits(self, decoration: Decoration) -> Bool {
  claim result == @is_for(decoration)

  @kinds.has(decoration.kind) or @decorations.has(decoration.name)
}

// Claims use this and not `admits`, so that a slip in the code can't change what they say.
pub spec fn Allowance.is_for(self, decoration: Decoration) -> Bool {
  (any kind in @kinds { kind == decoration.kind })
    or (any name in @decorations { name == decoration.name })
}

// A fixed price that includes some decorations. Any others are charged on top of it.
pub data SetMenu {
  name: Text,
  price: Yen,
  includes: List<Allowance>,
  first_visit_only: Bool = false,
  max_colors: Size? = none,   // How many different colors the whole design may have.
  not_with: List<Text> = [],  // Decorations that rule this set out.
  art_nails: NailCount = 0,   // The most nails that its `art_nail` allowances may be used on.

  // Removals that cost nothing with this set, on any number of nails.
  free_removals: List<Text> = [],
}

pub fn SetMenu.waives(self, removal: Service) -> Bool {
  claim result == is_free_with(self, removal)

  @free_removals.has(removal.name)
}

// Claims use this and not `waives`. At individual prices there's no set, and nothing is free.
pub spec fn is_free_with(chosen: SetMenu?, removal: Service) -> Bool {
  chosen is some(set) and set.free_removals.has(removal.name)
}

// A removal, a repair or an extension, for one nail.
pub data Service { name: Text, price: Yen, minutes: Minutes }

pub data Artist { name: Text, surcharge: Yen }

// Extra time is sold in whole blocks.
pub data TimeBlock { minutes: Period, price: Yen }

pub data Menu {
  decorations: List<Decoration>,
  sets: List<SetMenu> = [],
  removals: List<Service> = [],
  repairs: List<Service> = [],
  extensions: List<Service> = [],
  artists: List<Artist> = [],
  extra_time: TimeBlock? = none,
  tax_percent: Percent = 10,
  prices_include_tax: Bool = false,
  base_minutes: Minutes = 0,  // What every visit takes, such as consultation and preparation.
  slot_minutes: Period = 1,   // Appointments are booked in multiples of this.
}

pub Menu is Json

// The part of the menu in which a name is looked up.
pub type Section = decoration | set | removal | repair | extension | artist

pub type MenuError =
  | listed_twice(Section, Text)
  | unknown_in_set(set: Text, decoration: Text)
  | no_art_nails(set: Text)
  | no_art_allowance(set: Text)
  | unknown_removal(set: Text, removal: Text)
  | covered_by_kind(set: Text, decoration: Text, kind: Kind)

pub MenuError is Shown {
  fn text(self) -> Text {
    match self {
      :listed_twice(section, name) => "the menu lists the {section.name} \"{name}\" twice"
      :unknown_in_set(set, decoration) =>
        "the set \"{set}\" names \"{decoration}\", which isn't among the menu's decorations"
      :no_art_nails(set) => "the set \"{set}\" has an allowance per art_nail, but no art_nails"
      :no_art_allowance(set) => "the set \"{set}\" has art_nails, but no allowance per art_nail"
      :unknown_removal(set, removal) =>
        "the set \"{set}\" names \"{removal}\", which isn't among the menu's removals"
      :covered_by_kind(set, name, kind) =>
        "the set \"{set}\" names \"{name}\" in an allowance that already covers any {kind.name}"
    }
  }
}

// Finds the first thing that would make a price a matter of guessing.
//
// If a menu has several mistakes, the order of these checks decides which message the salon sees.
// NOTES.md gives that order, so don't rearrange them.
pub fn Menu.mistake(self) -> MenuError? {
  claim (result is none) == @is_sound()

  repeated(:decoration, @decorations, entry => entry.name)
    else repeated(:set, @sets, entry => entry.name)
    else repeated(:removal, @removals, entry => entry.name)
    else repeated(:repair, @repairs, entry => entry.name)
    else repeated(:extension, @extensions, entry => entry.name)
    else repeated(:artist, @artists, entry => entry.name)
    else @mistake_in_sets()
}

// Each check goes through all of the sets before the next begins, and their order matters too.
fn Menu.mistake_in_sets(self) -> MenuError? {
  proved require @decorations.all_distinct(entry => entry.name)
  claim (result is none) == @has_sound_sets()

  kind_of = Map.of(@decorations, entry => (entry.name[..], entry.kind))
  @unknown_decoration(kind_of)
    else @unmatched_art()
    else @unknown_removal()
    else @covered_by_kind(kind_of)
}

pub spec fn Menu.is_sound(self) -> Bool {
  @decorations.all_distinct(entry => entry.name)
    and @sets.all_distinct(entry => entry.name)
    and @removals.all_distinct(entry => entry.name)
    and @repairs.all_distinct(entry => entry.name)
    and @extensions.all_distinct(entry => entry.name)
    and @artists.all_distinct(entry => entry.name)
    and @has_sound_sets()
}

spec fn Menu.has_sound_sets(self) -> Bool {
  (every set in @sets { @sells_decorations_of(set) })
    and (every set in @sets { set.has_matching_art() })
    and (every set in @sets { @offers_removals_of(set) })
    and every set in @sets { @keeps_names_and_kinds_apart(set) }
}

// It has art nails just if it has an allowance for them.
spec fn SetMenu.has_matching_art(self) -> Bool {
  (@art_nails > 0) == any allowance in @includes { allowance.per == :art_nail }
}

pub spec fn Menu.sells(self, name: Text) -> Bool {
  any entry in @decorations { entry.name == name }
}

spec fn Menu.sells_decorations_of(self, set: SetMenu) -> Bool {
  (every name in set.not_with { @sells(name) }) and every allowance in set.includes {
    every name in allowance.decorations { @sells(name) }
  }
}

spec fn Menu.offers_removals_of(self, set: SetMenu) -> Bool {
  every name in set.free_removals {
    any entry in @removals { entry.name == name }
  }
}

// No allowance names a decoration of one of its own kinds.
spec fn Menu.keeps_names_and_kinds_apart(self, set: SetMenu) -> Bool {
  every allowance in set.includes {
    every entry in @decorations {
      not (allowance.decorations.has(entry.name) and allowance.kinds.has(entry.kind))
    }
  }
}

// A set names a decoration that isn't on the menu, in an allowance or in `not_with`.
fn Menu.unknown_decoration(self, kind_of: Map<Str, Kind>) -> MenuError? {
  proved require every name: Str { kind_of.has(name) == @sells(name) }
  claim (result is none) == every set in @sets { @sells_decorations_of(set) }

  for set in @sets {
    for name in set.includes.flat_map(allowance => allowance.decorations) + set.not_with {
      if not kind_of.has(name) { return :unknown_in_set(set.name, name) }
    }
  }

  none
}

fn Menu.unmatched_art(self) -> MenuError? {
  claim (result is none) == every set in @sets { set.has_matching_art() }

  for set in @sets {
    has_allowance = set.includes.any(allowance => allowance.per == :art_nail)
    if has_allowance and set.art_nails == 0 { return :no_art_nails(set.name) }
    if not has_allowance and set.art_nails > 0 { return :no_art_allowance(set.name) }
  }

  none
}

fn Menu.unknown_removal(self) -> MenuError? {
  claim (result is none) == every set in @sets { @offers_removals_of(set) }

  for set in @sets {
    for name in set.free_removals {
      if not @removals.any(entry => entry.name == name) { return :unknown_removal(set.name, name) }
    }
  }

  none
}

// An allowance that lists both paintings and french could mean any painting, or French only.
fn Menu.covered_by_kind(self, kind_of: Map<Str, Kind>) -> MenuError? {
  proved require every entry in @decorations { kind_of.get(entry.name) == some(entry.kind) }
  proved require every set in @sets { @sells_decorations_of(set) }
  claim (result is none) == every set in @sets { @keeps_names_and_kinds_apart(set) }

  for set in @sets {
    for allowance in set.includes {
      for name in allowance.decorations {
        if kind_of.get(name) is some(kind) and allowance.kinds.has(kind) {
          return :covered_by_kind(set.name, name, kind)
        }
      }
    }
  }

  none
}

fn repeated<T>(section: Section, entries: [T], name_of: pure fn(T) -> Str) -> MenuError? {
  claim (result is none) == entries.all_distinct(entry => name_of(entry))

  var seen = Set<Str>()
  seen.reserve(entries.size)
  for at, entry in entries {
    invariant every name: Str {
      seen.has(name) == entries[..at].any(earlier => name_of(earlier) == name)
    }

    if not seen.add(name_of(entry)) { return :listed_twice(section, name_of(entry)) }
  }

  none
}

pub fn Menu.decoration(self, name: Str) -> Decoration? {
  claim (result is none) == @decorations.all(entry => entry.name != name)
  claim if result is some(found) { found.name == name and @decorations.has(found) }

  @decorations.first_where(entry => entry.name == name)
}
