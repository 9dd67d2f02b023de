// Divides the letter weights among the headings of an index.
import ./weights { Weight }

pub type Heading = letter(label: Text) | numbers | others | no_letter

// A heading has the letter weights from `lightest` up to the next division's.
data Division { lightest: Weight, heading: Heading }

pub type Headings { divisions: List<Division> }

// `labels` has the weight of the first letter under each label.
pub fn Headings.new(labels: Map<Text, Weight>, numbers: Weight, others: Weight) -> Headings {
  var divisions = labels.map((label, lightest) => Division { lightest, heading: :letter(label) })
  divisions.push(Division { lightest: numbers, heading: :numbers })
  divisions.push(Division { lightest: others, heading: :others })
  divisions.sort_by(division => division.lightest)
  Headings { divisions }
}

// Where a letter weight's heading comes among the headings. A name with no letter has the weight 0,
// which is below every division, and so has rank 0.
pub fn Headings.rank(self, weight: Weight) -> Size {
  @divisions.partition_point(division => division.lightest <= weight)
}

pub fn Headings.of(self, weight: Weight) -> Heading {
  rank = @rank(weight)
  if rank == 0 { :no_letter } else { @divisions[rank - 1].heading }
}
