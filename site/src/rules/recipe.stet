// The witch's recipes. Each is a list of steps from a full pot.

// A step begins with the stairs clear. A chase's second pour follows its first at once.
pub type Step = pour(Size) | chase(Size, Size)

pub fn Step.sizes(self) -> List<Size> {
  match self {
    :pour(size) => [size]
    :chase(first, second) => [first, second]
  }
}

// The size of each pour, in order.
pub fn sizes_in(steps: [Step]) -> List<Size> { steps.flat_map(step => step.sizes()) }
