// Finds the highlights behind what a step is about, and the trails from the old ones to the new.
import ./cast { Cast }
import ./equation { SymbolId }
import ./geometry { Bounds }
import ./typeset { Glyph }

// A highlight behind neighboring glyphs that take part in the same action.
pub data Chip { bounds: Bounds, action: Size }

pub data Trail { from: Chip, to: Chip, fades: Bool = false }

// The visible glyphs that share one chip.
pub data Run { chip: Chip, glyphs: List<Glyph> }

pub fn old_runs_of(old_line: [Glyph], action_of: Map<SymbolId, Size>) -> List<Run> {
  runs(old_line, glyph => if glyph.id is some(id) and action_of.get(id) is some(action) {
    :actor(action)
  } else {
    :bystander
  })
}

// Each run of the new line has a trail from every old run that it comes out of.
pub fn trails_from(old_runs: [Run], cast: Cast) -> List<Trail> {
  var run_of = Map<SymbolId, Size>()
  for index, run in old_runs {
    for glyph in run.glyphs {
      if glyph.id is some(id) { run_of[id] = index }
    }
  }

  var trails = List<Trail>()
  for run in runs(cast.new_line, glyph => role_in_new(cast, glyph)) {
    sources = run.glyphs.flat_map(glyph => cast.sources_of(glyph))
    for index in Set.of(sources.filter_map(id => run_of.get(id))) {
      trails.push(Trail { from: old_runs[index].chip, to: run.chip })
    }
  }

  trails
}

// Punctuation comes from nowhere, and goes along with whatever is around it.
type Role = actor(Size) | bystander | punctuation

fn role_in_new(cast: Cast, glyph: Glyph) -> Role {
  if cast.sources_of(glyph).is_empty() { return :punctuation }
  if cast.action_behind(glyph) is some(action) { :actor(action) } else { :bystander }
}

// Each term gets its own run, so that two like terms are seen to be two until they merge.
fn runs(glyphs: [Glyph], role_of: fn(Glyph) -> Role) -> List<Run> {
  var found = List<Run>(), members = List<Glyph>(), action: Size = 0
  for glyph in glyphs {
    role = role_of(glyph)
    continues = members.first() is some(first)
      and not starts_next_term(glyph, first.depth)
      and (role is :punctuation or role == :actor(action))
    if not continues { found.extend(run_from(replace(edit members, []), action)) }
    if role is :actor(index) {
      action = index
      members.push(glyph)
    }
  }

  found + run_from(members, action)
}

fn starts_next_term(glyph: Glyph, depth: Int) -> Bool {
  glyph.is_sign() and (glyph.depth == 0 or (glyph.is_visible() and glyph.depth <= depth))
}

// Returns no run if there's nothing to see.
fn run_from(members: [Glyph], action: Size) -> List<Run> {
  glyphs = members.filter(glyph => glyph.is_visible())
  var bounds = (glyphs.first() else return []).bounds()
  for glyph in glyphs { bounds = bounds.union(glyph.bounds()) }
  [Run { chip: Chip { bounds, action }, glyphs }]
}
