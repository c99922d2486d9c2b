// Arranges a day's records for its timeline.
import ./counting
import ./record { Record, Source, Span, minutes_a_day }

// A block with no span lasts all day.
pub data Block { source: Source, span: Span?, steps: Int }
pub data Lane { source: Source, blocks: List<Block> }

// Each source gets a lane, and another wherever its own records would hide each other.
pub fn lanes_of(records: [Record]) -> List<Lane> {
  var lanes = List<Lane>()
  for record in records.sorted_by(record => (Int(record.source), record.span?.from else 0)) {
    block = block_of(record)
    if lanes.find_where(lane => has_room(lane, block)) is some(at) {
      lanes[at].blocks.push(block)
    } else {
      lanes.push(Lane { source: block.source, blocks: [block] })
    }
  }

  lanes
}

fn block_of(record: Record) -> Block {
  Block { source: record.source, span: record.span, steps: record.steps }
}

fn has_room(lane: Lane, block: Block) -> Bool {
  span = block.span else return false
  lane.source == block.source and lane.blocks.last()?.span is some(last) and last.to <= span.from
}

// The stretches that more than one device record covers.
pub fn shared_spans(records: [Record]) -> List<Span> {
  totals = records.count(counting.is_device_total)
  var spans = List<Span>()
  for minute in 0..minutes_a_day {
    if totals + records.count(record => counting.measures(record, minute)) < 2 { continue }
    from = if spans.last()?.to == minute { spans.remove(spans.size - 1).from } else { minute }
    spans.push(Span { from, to: minute + 1 })
  }

  spans
}

// The device records that count, each with the minutes and steps that it keeps.
pub fn merged_blocks(records: [Record]) -> List<Block> {
  totals = records.filter(counting.is_device_total)
  highest_total = totals.max_by(record => (record.steps, -Int(record.source)))
  if highest_total is some(total) and total.steps > counting.timed_steps(records) {
    return [block_of(total)]
  }

  counting.timed_parts(records)
    .map(part => Block { source: part.record.source, span: part.span, steps: part.steps() })
}
