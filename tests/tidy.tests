// Deletes line-starting closers from tidy source, and checks that nothing else is disturbed.

import random
import token_trees { Diagnostic, Indentation }
import ./helpers { Piece, indented_tree_of, source_of }

const openers = `{([`
const closers = `})]`

type Pair { open: Int, close: Int }
type Block { open: Int, kind: Int, indentation: Indentation }

// Tidy source, with the pairs that it was written to have.
type Source {
  pieces: List<Piece> = [],
  pairs: List<Pair> = [],
  blocks: List<Block> = [],  // The groups that span lines, and are still open.
  indentation: Indentation = 0,
  start: Indentation? = none,  // What the next piece starts.
}

fn Source.add(edit self, byte: u8) {
  @pieces.push(Piece { char: Char(byte), start: @start.take() })
}

fn Source.break_line(edit self, indentation: Indentation) {
  @indentation = indentation
  @start = indentation
}

// The lines of a block needn't agree, so long as each is indented more than the block is.
fn Source.break_inner_line(edit self, extra: Int) {
  @break_line((@blocks.last()?.indentation else -1) + 1 + extra)
}

fn Source.add_inline_group(edit self, kinds: [Int]) {
  kind = kinds.first() else return @add('a')
  open = @pieces.size
  @add(openers[kind])
  @add_inline_group(kinds[1..])
  @pairs.push(Pair { open, close: @pieces.size })
  @add(closers[kind])
}

fn Source.open_block(edit self, kind: Int, extra: Int) {
  @blocks.push(Block { open: @pieces.size, kind, indentation: @indentation })
  @add(openers[kind])
  @break_inner_line(extra)
}

fn Source.close_block(edit self) {
  block = @blocks.pop() else return
  @break_line(block.indentation)
  @pairs.push(Pair { open: block.open, close: @pieces.size })
  @add(closers[block.kind])
}

fn tidy_source(edit rng: random.Rng, steps: Int, kinds: Int) -> Source {
  var source = Source {}
  for _ in 0..steps {
    match rng.below(7) {
      0 | 1 => source.open_block(rng.below(kinds), rng.below(3))
      2 | 3 => source.close_block()
      4 | 5 => source.break_inner_line(rng.below(3))
      else => source.add_inline_group(List.filled_by(rng.below(3), _ => rng.below(kinds)))
    }
  }

  while not source.blocks.is_empty() { source.close_block() }
  source
}

fn Source.leading_closers(self) -> List<Int> {
  @pairs.map(pair => pair.close).filter(close => @pieces[close].start is not none)
}

fn check_deleting(source: Source, deleted: [Int]) {
  // What's left of a deleted closer's line keeps its indentation.
  var pieces = List<Piece>(), moved_to = List<Int>(), start: Indentation? = none
  for at, piece in source.pieces {
    moved_to.push(pieces.size)
    start = piece.start else start
    if not deleted.has(at) { pieces.push(Piece { ..piece, start: start.take() }) }
  }

  var pairs = List<(Int, Int)>(), diagnostics = List<Diagnostic>()
  for pair in source.pairs.sorted_by(pair => pair.open) {
    if deleted.has(pair.close) {
      diagnostics.push(:unclosed(moved_to[pair.open]))
    } else {
      pairs.push((moved_to[pair.open], moved_to[pair.close]))
    }
  }

  tree = indented_tree_of(pieces)
  found = tree.groups().filter_map(group => (Int(group.open), try group.close()))
  text = source_of(pieces)
  expect (text, found, tree.diagnostics) == (text, pairs, diagnostics)
}

test "any closers can be deleted from short tidy source" {
  var rng = random.new(1)
  for round in 0..1_500 {
    source = tidy_source(edit rng, steps: 12, kinds: 1 + round % 3)
    candidates = source.leading_closers()
    for mask in 0..1 << candidates.size {
      var deleted = List<Int>()
      for bit, close in candidates {
        if (mask >> bit) % 2 == 1 { deleted.push(close) }
      }

      check_deleting(source, deleted)
    }
  }
}

test "few, many or all of the closers can be deleted from long tidy source" {
  var rng = random.new(2)
  for round in 0..330 {
    source = tidy_source(edit rng, steps: 400, kinds: 1 + round % 3)
    check_deleting(source, source.leading_closers().filter(_ => rng.below(10) < round % 11))
  }
}
