// Divides the letter weights among the headings of an index.
import ./weights { Weight }

pub type Heading = letter(label: Text) | numbers | others | no_letter

// A heading has the letter weights from `lightest` up to the next division's.
data Division { lightest: Weight, heading: Heading }

pub type Headings { divisions: List<Division> }
  claim @divisions.sorted((a, b) => a.lightest < b.lightest)
  claim @divisions.all_distinct(division => division.heading)
  claim every division in @divisions { division.heading != :no_letter }

// `labels` has the weight of the first letter under each label.
pub fn Headings.new(labels: Map<Text, Weight>, numbers: Weight, others: Weight) -> Headings {
  var divisions = labels.map((label, lightest) => Division { lightest, heading: :letter(label) })
  divisions.push(Division { lightest: numbers, heading: :numbers })
  divisions.push(Division { lightest: others, heading: :others })
  divisions.sort_by(division => division.lightest)
  Headings { divisions }
}

// Where a letter weight's heading comes among the headings. A name with no letter has the weight 0,
// which is below every division, and so has rank 0.
pub fn Headings.rank(self, weight: Weight) -> Size {
  claim result == @expected_rank(weight)

  @divisions.partition_point(division => division.lightest <= weight)
}

pub fn Headings.of(self, weight: Weight) -> Heading {
  claim result == @expected_heading(weight)

  rank = @rank(weight)
  if rank == 0 { :no_letter } else { @divisions[rank - 1].heading }
}

pub spec fn Headings.expected_rank(self, weight: Int) -> Int {
  @divisions.find_where(division => division.lightest > weight) else @divisions.size
}

pub spec fn Headings.expected_heading(self, weight: Int) -> Heading {
  @divisions[..@expected_rank(weight)].last()?.heading else :no_letter
}

// Headings come in the order of their letters, and no two ranks have the same one.
pub proof fn Headings.ranks_follow_weights(self, a: Int, b: Int) {
  claim if a <= b { @expected_rank(a) <= @expected_rank(b) }
  claim (@expected_heading(a) == @expected_heading(b)) == (@expected_rank(a) == @expected_rank(b))
}
