// A plain description of parameters and their holes, which shares nothing and has no index. It's
// only for claims: those in recorder.stet say what a recording plans, those in layout.stet that a
// layout has the same plans, and those in block.stet that binding follows them.

part proofs/plans

import ./formula { Range }
import ./holes { Hole, Kind, Patch }
import ./sections { Edge }
import ./wire { Opcode, word_size }

// A hole, by its offset and its region in the whole recording.
internal spec data Site { at: Int, region: Int, patch: Patch }

// A parameter, which accepts values of its kind from low to high.
internal spec data Plan { name: List<u8>, kind: Kind, low: Int, high: Int, sites: List<Site> }

// The holes' places are counted from `at` and `region`.
internal spec fn Plan.of(
  name: [u8],
  kind: Kind,
  accepts: Range,
  holes: [Hole],
  at: Int,
  region: Int,
) -> Plan {
  sites = holes.map(hole => Site {
    at: at + hole.place.at,
    region: region + hole.place.region,
    patch: hole.patch,
  })

  Plan { name, kind, low: accepts.low, high: accepts.high, sites }
}

internal spec fn Plan.allows(self, kind: Kind, number: Int) -> Bool {
  kind == @kind and @low <= number <= @high
}

internal spec fn Plan.has_safe_limits(self) -> Bool {
  @kind is not :number or every site in @sites { site.patch.fits_all(@low, @high) }
}

internal spec fn Site.moved(self, at: Int, region: Int) -> Site {
  Site { ..self, at: @at + at, region: @region + region }
}

internal spec fn Plan.moved(self, at: Int, region: Int) -> Plan {
  Plan { ..self, sites: @sites.map(site => site.moved(at, region)) }
}

internal spec fn moved_plans(plans: [Plan], at: Int, region: Int) -> [Plan] {
  plans.map(plan => plan.moved(at, region))
}

// One parameter with the holes of both, which allows only what both do.
internal spec fn Plan.merged(self, other: Plan) -> Plan {
  Plan {
    ..self,
    low: max(@low, other.low),
    high: if other.kind == @kind { min(@high, other.high) } else { @low - 1 },
    sites: @sites + other.sites,
  }
}

internal spec fn with_plan(plans: [Plan], plan: Plan) -> [Plan] {
  opaque
  index = plans.find_where(known => known.name == plan.name) else return plans + [plan]
  plans.with_item_at(index, plans[index].merged(plan))
}

// Merges the plans that have the same name.
internal spec fn gathered(plans: [Plan]) -> [Plan] {
  last = plans.last() else return []
  with_plan(gathered(plans[..plans.size - 1]), last)
}

internal spec fn have_distinct_names(plans: [Plan]) -> Bool {
  every j in 0..plans.size {
    every i in 0..j { plans[i].name != plans[j].name }
  }
}

// Where the holes are.

internal spec fn Site.end(self) -> Int { @at + @patch.size() }

// A marker is the last thing in its region.
internal spec fn Site.last_region(self) -> Int { @region + Int(@patch is :marker(_)) }

internal spec fn Site.is_before(self, at: Int, region: Int) -> Bool {
  @end() <= at and @last_region() <= region
}

internal spec fn Site.is_apart_from(self, other: Site) -> Bool {
  @is_before(other.at, other.region) or other.is_before(@at, @region)
}

// Whether no two holes overlap, and no section has two markers.
internal spec fn are_apart(plans: [Plan]) -> Bool {
  opaque
  every first in plans {
    every second in plans {
      every a in first.sites {
        every b in second.sites {
          a.is_before(b.at, b.region)
            or b.is_before(a.at, a.region)
            or (a == b and first.name == second.name)
        }
      }
    }
  }
}

internal spec fn word_at(bytes: [u8], at: Int) -> Int {
  if at < 0 or at + word_size > bytes.size { return 0 }
  Int(bytes[at])
    + 0x100 * Int(bytes[at + 1])
    + 0x1_0000 * Int(bytes[at + 2])
    + 0x100_0000 * Int(bytes[at + 3])
}

// Whether the hole is inside these bytes. If it's a text's, that has to fit its room, with only
// zeros after it.
internal spec fn Site.is_in(self, bytes: [u8]) -> Bool {
  text_end = @at + word_size + word_at(bytes, @at)
  0 <= @at
    and @end() <= bytes.size
    and (@patch is not :text(_)
      or (text_end <= @end() and every at in text_end..@end() { bytes[at] == 0 }))
}

// Whether the hole's region is one of these, and if it's a marker, a section starts there.
internal spec fn Site.is_among(self, edges: [Edge]) -> Bool {
  0 <= @region
    and @last_region() <= edges.size
    and (@patch is not :marker(_) or edges[@region] is :start)
}

// Whether these could be the plans of a recording that has these bytes and sections.
internal spec fn are_laid_out(plans: [Plan], bytes: [u8], edges: [Edge]) -> Bool {
  are_apart(plans) and every plan in plans {
    every site in plan.sites { site.is_in(bytes) and site.is_among(edges) }
  }
}

// Whether every byte that differs is in one of this parameter's holes.
internal spec fn Plan.covers_changes(self, before: [u8], after: [u8]) -> Bool {
  after.size == before.size and every at, byte in before {
    after[at] == byte or any site in @sites { site.at <= at < site.end() }
  }
}

// What the holes hold.

// Whether the hole has the word for this number, and if it's a text's, this text after that.
internal spec fn Site.holds(self, bytes: [u8], number: Int, text: [u8]) -> Bool {
  word_at(bytes, @at) == @patch.word(number)
    and (@patch is not :text(_)
      or (text.size == number and appears_at(bytes, text, @at + word_size)))
}

// Whether the hole is as it was recorded: zeros, or a marker that skips its section.
internal spec fn Site.is_erased(self, bytes: [u8]) -> Bool {
  @is_in(bytes) and word_at(bytes, @at) == if @patch is :marker(_) { Opcode.skip.code() } else { 0 }
}

// The text in a parameter's first hole. For any other kind, it's empty.
internal spec fn Plan.text_in(self, bytes: [u8]) -> [u8] {
  if @kind is not :text or @sites.is_empty() { return [] }
  start = @sites[0].at + word_size
  end = start + word_at(bytes, @sites[0].at)
  if 0 <= start <= end <= bytes.size { bytes[start..end] } else { [] }
}

// Whether the parameter allows this number, and all of its holes hold it, with the same text.
internal spec fn Plan.is_filled(self, bytes: [u8], number: Int) -> Bool {
  opaque
  @allows(@kind, number) and every site in @sites { site.holds(bytes, number, @text_in(bytes)) }
}

internal spec fn Site.is_marker_at(self, start: Int) -> Bool {
  @patch is :marker(_) and @region == start
}

// Whether this is a marker, which this number would switch on.
internal spec fn Site.is_on_for(self, number: Int) -> Bool {
  @patch is :marker(test) and test.holds_for(number)
}

// Whether this is a marker, which enters its section in these bytes.
internal spec fn Site.enters(self, bytes: [u8]) -> Bool {
  @patch is :marker(_) and word_at(bytes, @at) == Opcode.enter.code()
}
