// A slice is the traffic that has one label or a pair of labels, or else all of the traffic.
import ./labels { Labels }

// Where slices explain the failures equally well, the one that's earlier here is listed.
pub type Dimension = method | bank | region | app_version | merchant

pub data Label { dimension: Dimension, value: Text }
pub type Slice = everything | single(Label) | pair(Label, Label)

pub fn Dimension.value_in(self, labels: Labels) -> Str {
  match self {
    :method => labels.method
    :bank => labels.bank
    :region => labels.region
    :app_version => labels.app_version
    :merchant => labels.merchant
  }
}

fn Label.is_in(self, labels: Labels) -> Bool { @dimension.value_in(labels) == @value }

pub fn Slice.covers(self, labels: Labels) -> Bool {
  match self {
    :everything => true
    :single(label) => label.is_in(labels)
    :pair(first, second) => first.is_in(labels) and second.is_in(labels)
  }
}

// A pair's labels are of two dimensions, so a reply can show both. They're in `Dimension`'s order,
// so that there's one way to write each slice.
pub spec fn Slice.is_well_formed(self) -> Bool {
  if self is :pair(first, second) { Int(first.dimension) < Int(second.dimension) } else { true }
}

pub fn Slice.labels(self) -> List<Label> {
  match self {
    :everything => []
    :single(label) => [label]
    :pair(first, second) => [first, second]
  }
}

pub fn Slice.shape(self) -> Shape? {
  match self {
    :everything => none
    :single(label) => Shape { first: label.dimension, second: none }
    :pair(first, second) => Shape { first: first.dimension, second: second.dimension }
  }
}

// `other` is the same slice, or a pair that has this one's label.
pub fn Slice.includes(self, other: Slice) -> Bool {
  claim every labels: Labels {
    if result and other.covers(labels) { @covers(labels) }
  }

  if self is :single(label) and other is :pair(first, second) {
    return label == first or label == second
  }

  self == other
}

// One way to cut up the traffic, such as by bank, or by method and bank. Its slices don't overlap.
pub data Shape { first: Dimension, second: Dimension? }
  where second.map(later => Int(first) < Int(later)) else true

// The five single labels, and then the ten pairs.
pub const shapes: List<Shape> = all_shapes()

pub const single_shapes: List<Shape> = shapes.filter(shape => shape.second is none)
pub const pair_shapes: List<Shape> = shapes.filter(shape => shape.second is not none)

fn all_shapes() -> List<Shape> {
  var all = Dimension.all.map(first => Shape { first, second: none })
  for at, first in Dimension.all {
    for second in Dimension.all[at + 1..] { all.push(Shape { first, second }) }
  }

  all
}

// Tells one shape's slices apart, without copying their text. A single label's `second` is empty.
pub data SliceKey { first: Str, second: Str }

pub spec fn Shape.fits(self, key: SliceKey) -> Bool { @second is not none or key.second == "" }

pub fn Shape.key_of(self, labels: Labels) -> SliceKey {
  claim @fits(result)

  first = @first.value_in(labels)
  second = @second else return SliceKey { first, second: "" }
  SliceKey { first, second: second.value_in(labels) }
}

pub fn Shape.slice_at(self, key: SliceKey) -> Slice {
  first = Label { dimension: @first, value: key.first }
  dimension = @second else return :single(first)
  :pair(first, Label { dimension, value: key.second })
}

pub proof fn covers_its_key(shape: Shape, key: SliceKey, labels: Labels) {
  require shape.fits(key)
  claim shape.slice_at(key).covers(labels) == (shape.key_of(labels) == key)
}

// The key of a label or a pair.
pub fn Slice.key(self) -> SliceKey {
  match self {
    :everything => SliceKey { first: "", second: "" }
    :single(label) => SliceKey { first: label.value, second: "" }
    :pair(first, second) => SliceKey { first: first.value, second: second.value }
  }
}

// It's one of the slices that `shape` cuts the traffic into.
pub spec fn Slice.is_of(self, shape: Shape) -> Bool {
  shape.fits(@key()) and shape.slice_at(@key()) == self
}

pub spec fn Slice.is_of_any(self, some_shapes: [Shape]) -> Bool {
  any shape in some_shapes { @is_of(shape) }
}

// The search tries every label and every pair.
pub proof fn none_is_left_out() {
  claim every slice: Slice {
    if slice.is_well_formed() and slice is not :everything { slice.is_of_any(shapes) }
  }
}

expect shapes.size == 15 and Set.of(shapes).size == 15

test "each dimension reads the label of its name" {
  labels = Labels {
    method: "method",
    bank: "bank",
    region: "region",
    app_version: "app_version",
    merchant: "merchant",
  }

  dimension = each(Dimension.all)
  expect dimension.value_in(labels) == dimension.name
}

test "a slice covers just the labels that have its key" (a: Labels, b: Labels) {
  shape = each(shapes)
  near = Labels { ..b, method: a.method, bank: a.bank }
  slice = shape.slice_at(shape.key_of(a))
  expect slice.covers(a)
  expect slice.covers(near) == (shape.key_of(near) == shape.key_of(a))
}
