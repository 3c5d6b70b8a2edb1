// What a new draft can take off or put in doubt. Only a person can tell whether a sentence still
// tears the coat, or only talks of it.

// They're shown in this order, each above the last, so that a long list of marks can't push the
// scenes off the window.
pub table Concern     | heading: Str {
  lost_mark           | "These marks went with their words"
  reworded_mark       | "Check these marks, whose sentences have changed"
  lost_stretch        | "These stretches went with their scenes"
  shortened_stretch   | "Check these stretches, which have had an end cut"
  lifted_untick       | "Check these items, which were unticked but are named in new sentences"
  rewritten_scene     | "Check these scenes, which are still crossed off though their words have changed"
  partly_filmed_scene | "Check these joined scenes, which aren't crossed off, since only part was filmed"
}

// The `subject` is such as "Coat torn in scene 4". What's lost goes by the old draft's scene
// numbers, and all else by the new draft's.
pub data Warning { concern: Concern, subject: Text }

pub fn Concern.about(self, subject: Text) -> Warning { Warning { concern: self, subject } }

pub spec fn warns_of(warnings: [Warning], concern: Concern, subject: Str) -> Bool {
  any warning in warnings { warning.concern == concern and warning.subject == subject }
}

pub spec fn lost_mark_count(warnings: [Warning]) -> Int {
  warnings.count(it => it.concern == :lost_mark)
}
