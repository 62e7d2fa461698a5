// Lays separate histories side by side, one in each SIMD lane.

import ./model { Answer }

// This is several vectors of F64s, so the processor has other work while it waits for a result.
pub const lanes = 16

pub type Cell = padding | wrong | right

// One answer from each lane's history.
pub type Step = [Cell; lanes]

// Up to `lanes` histories. They all begin at the first step, and the shorter ones end in padding.
pub type Block = List<Step>

// Puts each history that isn't empty in one lane of one block. Histories of like length share a
// block, so all the padding comes to less than one block of the longest.
pub fn pack(histories: [List<Answer>]) -> List<Block> {
  var longest_first = List<[Answer]>()
  for history in histories {
    if not history.is_empty() { longest_first.push(history) }
  }

  longest_first.sort_by_int(history => -history.size)
  longest_first.chunks(lanes).map(group => pack_block(group))
}

fn pack_block(group: [[Answer]]) -> Block {
  require group.size <= lanes

  // No history is cut short, and a lane holds its history in order and then nothing but padding.
  claim every history in group { history.size <= result.size }
  claim every at, step in result {
    every lane, cell in step {
      if lane < group.size and at < group[lane].size {
        cell is not :padding and (cell is :right) == (group[lane][at] is :right)
      } else {
        cell is :padding
      }
    }
  }

  var longest: Size = 0
  for history in group { longest = max(longest, history.size) }
  List.filled_by(longest, at => step_at(group, at))
}

fn step_at(group: [[Answer]], at: Int) -> Step {
  var step = [Cell.padding; lanes]
  for lane, history in group {
    if history.get(at) is some(answer) {
      step[lane] = if answer is :right { :right } else { :wrong }
    }
  }

  step
}
