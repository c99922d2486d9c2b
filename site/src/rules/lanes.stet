// Arranges a day's records for its timeline.
import ./counting
import ./record { Record, Source, Span, minutes_a_day }

// A block with no span lasts all day.
pub data Block { source: Source, span: Span?, steps: Int }
pub data Lane { source: Source, blocks: List<Block> }

// Each source gets a lane, and another wherever its own records would hide each other.
pub fn lanes_of(records: [Record]) -> List<Lane> {
  var lanes = List<Lane>()
  for record in records.sorted_by(record => (Int(record.source), record.span?.from else 0)) {
    block = block_of(record)
    if lanes.find_where(lane => has_room(lane, block)) is some(at) {
      lanes[at].blocks.push(block)
    } else {
      lanes.push(Lane { source: block.source, blocks: [block] })
    }
  }

  lanes
}

fn block_of(record: Record) -> Block {
  Block { source: record.source, span: record.span, steps: record.steps }
}

fn has_room(lane: Lane, block: Block) -> Bool {
  span = block.span else return false
  lane.source == block.source and lane.blocks.last()?.span is some(last) and last.to <= span.from
}

// The stretches that more than one device record covers.
pub fn shared_spans(records: [Record]) -> List<Span> {
  totals = records.count(counting.is_device_total)
  var spans = List<Span>()
  for minute in 0..minutes_a_day {
    if totals + records.count(record => counting.measures(record, minute)) < 2 { continue }
    from = if spans.last()?.to == minute { spans.remove(spans.size - 1).from } else { minute }
    spans.push(Span { from, to: minute + 1 })
  }

  spans
}

// The device steps that earn credit, by the device that each stretch came from.
pub fn credited_blocks(records: [Record]) -> List<Block> {
  highest_total = copy records.filter(counting.is_device_total).max_by(record => record.steps)
  if highest_total is some(total) and total.steps > counting.timed_steps(records, :higher) {
    return [block_of(total)]
  }

  readings = counting.readings(records, :higher)
  var blocks = List<Block>(), from = 0
  for to in 1..=minutes_a_day {
    if to < minutes_a_day and readings[to].source == readings[from].source { continue }
    if readings[from].source is some(source) {
      steps = readings[from..to].sum(reading => reading.steps)
      blocks.push(Block { source, span: Span { from, to }, steps })
    }

    from = to
  }

  blocks
}
