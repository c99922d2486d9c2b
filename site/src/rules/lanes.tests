import ./fixtures { total, walk }

test "the merged blocks add up to what the devices earn" (records: List<Record>) {
  expect merged_blocks(records).sum(block => block.steps) == counting.device_steps(records)
}

test "a tie is drawn the same way in any order of arrival" {
  for records in [
    [total(:phone, 9000), total(:watch, 9000)],
    [walk(:phone, 480, 540, 3000), walk(:watch, 480, 540, 3000)],
    [walk(:phone, 480, 540, 3000), walk(:watch, 510, 570, 3000)],
    [walk(:phone, 490, 520, 3000), walk(:watch, 480, 540, 3000)],
  ] {
    expect merged_blocks(records) == merged_blocks(records.reversed())
  }
}

test "each counted record has its own block, even beside another or with no steps" {
  hours = [walk(:watch, 420, 480, 0), walk(:watch, 480, 540, 2000), walk(:watch, 540, 600, 1000)]
  expect merged_blocks(hours + [walk(:phone, 520, 550, 3000)]) == hours.map(block_of)
}

test "every record is in a lane" (records: List<Record>) {
  expect lanes_of(records).sum(lane => lane.blocks.size) == records.size
}

test "a phone that synced twice gets two lanes" {
  morning = walk(:phone, 480, 540, 6000)
  lanes = lanes_of([morning, walk(:phone, 540, 600, 10), morning])
  expect lanes.map(lane => lane.blocks.size) == [2, 1]
}

test "a device's total shares every minute that another device measured" {
  expect shared_spans([total(:phone, 1), walk(:watch, 5, 9, 1), walk(:hand, 20, 30, 1)])
    == [Span { from: 5, to: 9 }]
}
