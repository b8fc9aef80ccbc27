// Studies to start from. Their frequencies and rates are made up.
import ./study { Block, Group, Rates, Study, is_sound }

pub const voters = Study {
  title: "Statewide voter priorities",
  responses: 1000,
  groups: [
    Group { id: 0, name: "First-time voters", target: 200, frequency: 8 },
    Group { id: 1, name: "Union members", target: 180, frequency: 4.5 },
    Group { id: 2, name: "Family farmers", target: 120, frequency: 0.75 },
    Group { id: 3, name: "Young veterans", target: 100, frequency: 1.25 },
  ],
  blocks: [
    Block { id: 0, name: "Top issues", questions: 10, kind: :rating },
    Block {
      id: 1,
      name: "Plans to vote",
      questions: 6,
      kind: :choice,
      audience: :only([:group(0)]),
    },
    Block {
      id: 2,
      name: "Jobs and benefits",
      questions: 4,
      kind: :ranking,
      audience: :only([:group(1), :group(3)]),
    },
    Block {
      id: 3,
      name: "Farm policy",
      questions: 4,
      kind: :written,
      audience: :only([:group(2)]),
    },
    Block { id: 4, name: "About you", questions: 9, kind: :choice },
  ],
}

const clinics = Study {
  title: "Access to rural clinics",
  responses: 600,
  groups: [
    Group { id: 0, name: "Unpaid caregivers", target: 150, frequency: 12 },
    Group { id: 1, name: "New parents", target: 180, frequency: 2 },
    Group { id: 2, name: "Dialysis patients", target: 12, frequency: 0.2 },
  ],
  blocks: [
    Block { id: 0, name: "Getting to a clinic", questions: 14, kind: :choice },
    Block {
      id: 1,
      name: "Caring for others",
      questions: 8,
      kind: :rating,
      audience: :only([:group(0), :group(1)]),
    },
    Block {
      id: 2,
      name: "A week of treatment",
      questions: 7,
      kind: :written,
      audience: :only([:group(2)]),
    },
  ],
  rates: Rates { screening: 0.55, hourly_reward: 24 },
}

pub const all: List<Study> = [voters, clinics]

pub const blank = Study { responses: 1000 }

claim is_sound(blank) and every example in all { is_sound(example) }
