// Finds the notes that a link's target stands for, which may be a named group's.
import ./catalog { Catalog, Entry }
import ./mistakes { Invalid, Mistake }
import ./names
import ./notation { Flow, Group, Target }
import ./proof/references

// The notes in each group, as positions in the catalog, by the key of its name.
pub type Groups = Map<Text, List<Size>>

// Does `groups` have just the first `count` of the flow's groups, each with just its own members?
pub spec fn lists(groups: Groups, flow: Flow, entries: [Entry], count: Int) -> Bool {
  0 <= count <= flow.groups.size
    and (every key, _ in groups {
      any at in 0..count { names.key(flow.groups[at].name) == key }
    })
    and every at in 0..count {
      groups.get(names.key(flow.groups[at].name)) is some(members)
        and lists_members(members, flow, entries, flow.groups[at])
    }
}

pub spec fn lists_members(members: [Size], flow: Flow, entries: [Entry], group: Group) -> Bool {
  every at: Size {
    members.has(at)
      == (at < entries.size
        and references.group_has(flow, group, entries[at].speech, entries[at].number))
  }
}

// A group with a missing member is still defined, so that its uses aren't reported as well.
pub fn of(flow: Flow, notes: Catalog, edit mistakes: List<Mistake>) -> Groups {
  proved require catalog.lists(notes.entries, flow)
  claim mistakes.is_empty() == ((old mistakes).is_empty() and references.are_groups_valid(flow))
  claim if mistakes.is_empty() { lists(result, flow, notes.entries, flow.groups.size) }

  var groups = Groups()
  for at, group in flow.groups {
    invariant mistakes.is_empty()
      == ((old mistakes).is_empty()
        and every done in 0..at { references.is_group_valid(flow, done) })
    invariant if mistakes.is_empty() { lists(groups, flow, notes.entries, at) }

    key = names.key(group.name)
    if groups.has(key) {
      mistakes.push(Mistake { line: group.line, message: "there's already a group {group.name}" })
      continue
    }

    groups[key] = find_members(flow, notes, group, edit mistakes)
  }

  groups
}

fn find_members(
  flow: Flow,
  notes: Catalog,
  group: Group,
  edit mistakes: List<Mistake>,
) -> List<Size> {
  proved require catalog.lists(notes.entries, flow)
  claim mistakes.is_empty()
    == ((old mistakes).is_empty()
      and every span in group.members { references.span_exists(flow, span) })
  claim if mistakes.is_empty() { lists_members(result, flow, notes.entries, group) }

  var members = List<Size>()
  for span in group.members {
    members.extend(notes.find_span(flow, span)) catch e {
      mistakes.push(Mistake { line: group.line, message: e.message })
    }
  }

  members
}

pub spec fn stands_for(flow: Flow, entries: [Entry], target: Target, at: Int) -> Bool {
  0 <= at < entries.size
    and references.target_has(flow, target, entries[at].speech, entries[at].number)
}

pub fn find_target(flow: Flow, notes: Catalog, groups: Groups, target: Target) -> List<Size> {
  proved require catalog.lists(notes.entries, flow)
  claim if lists(groups, flow, notes.entries, flow.groups.size) {
    succeeds == references.target_exists(flow, target)
  }

  claim if succeeds and lists(groups, flow, notes.entries, flow.groups.size) {
    every at: Size {
      result.has(at) == stands_for(flow, notes.entries, target, at)
    }
  }

  match target {
    :span(span) => notes.find_span(flow, span)
    :group(name) => groups.get(names.key(name))
      else fail Invalid { message: "'{name}' is missing: no group has that name" }
  }
}
