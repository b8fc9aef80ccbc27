// What the analyst asks for. Everything else on the page is worked out from a Study.

pub const max_responses = 100_000

// The page has a color for each of this many groups.
pub const max_groups = 12

pub type Headcount = Int where 1 <= it <= max_responses
pub type Percent = Decimal(2)
pub type Frequency = Percent where 0 <= it <= 100
pub type GroupId = Int where 0 <= it < max_groups

// `target` of the responses have to come from this group, which is `frequency` of the population.
pub data Group { key id: GroupId, name: Text, target: Headcount, frequency: Frequency }

pub type Groups = List<Group> where it.size <= max_groups

pub data Study { responses: Headcount, groups: Groups = [] }

// How many of the responses are set aside for groups.
pub fn Study.reserved(self) -> Int { @groups.sum(group => group.target) }
