// A day's records along the clock, with the minutes that they share marked.
import icons { Icon }
import ../rules/lanes { Block }
import ../rules/record { Record, Source, Span, clock_text }
import ./scale { Scale }

const tick_minutes = 120

pub view Timeline(records: [Record]) {
  live axis = axis_for(records)
  live shared = lanes.shared_spans(records)

  <figure class="timeline">
    <figcaption>
      <span class="caption">"The day, hour by hour"</span>
      if not @shared.is_empty() {
        <span class="shared-key">
          "{@shared.sum(span => span.minutes()).with_noun("minute", "minutes")} of overlap"
        </span>
      }
    </figcaption>
    for at, lane in lanes.lanes_of(records) key at {
      <div class="lane sent">
        <span class="name"><SourceIcon source={lane.source}/>{lane.source.label}</span>
        <Track
          blocks={lane.blocks}
          shared={@shared.filter(_ => lane.source != :hand)}
          axis={@axis}
        />
      </div>
    }
    if not @shared.is_empty() {
      <div class="lane once">
        <span class="name"><Icon name={icons.git_merge}/>"Merged"</span>
        <Track blocks={lanes.merged_blocks(records)} shared={[]} axis={@axis}/>
      </div>
    }
    <div class="hours" aria-hidden="true">
      for minute in @axis.low..=@axis.high by tick_minutes {
        <span style.left="{@axis.at(minute)}%">{clock_text(minute)}</span>
      }
    </div>
    <Figures records={records} is_merged={not @shared.is_empty()}/>
  </figure>
}

// What the blocks' tooltips say, for someone with no mouse.
view Figures(records: [Record], is_merged: Bool) {
  var is_open = false

  <button class="ghost small" aria-expanded={@is_open} on.click={@is_open = not @is_open}>
    <Icon name={icons.list}/>"Times and counts"
  </button>
  if @is_open {
    <dl>
      <BlockList label="Sent in" blocks={lanes.lanes_of(records).flat_map(lane => lane.blocks)}/>
      if is_merged {
        <BlockList label="Merged" blocks={lanes.merged_blocks(records)}/>
      }
    </dl>
  }
}

view BlockList(label: Str, blocks: [Block]) {
  <dt class="caption">{label}</dt>
  for at, block in blocks key at { <dd>{describe(block)}</dd> }
}

fn describe(block: Block) -> Text {
  times = block.span.map(span => "{clock_text(span.from)} to {clock_text(span.to)}") else "no times"
  "{block.source.label}, {times}: {block.steps.with_commas()} steps"
}

view SourceIcon(source: Source) {
  match source {
    :watch => <Icon name={icons.watch}/>
    :phone => <Icon name={icons.smartphone}/>
    :hand => <Icon name={icons.pencil_line}/>
  }
}

view Track(blocks: [Block], shared: [Span], axis: Scale) {
  <div class="track" style.background-size="{axis.length(tick_minutes)}% 100%">
    for span in shared key span.from {
      <span
        class="shared"
        style.left="{axis.at(span.from)}%"
        style.width="{axis.length(span.minutes())}%"
      ></span>
    }
    for at, block in blocks key at {
      steps = block.steps.with_commas()
      if block.span is some(span) {
        label = describe(block)
        <span
          class="block source-{block.source.name}"
          role="img"
          aria-label={label}
          data-tip={label}
          style.left="{axis.at(span.from)}%"
          style.width="{axis.length(span.minutes())}%"
        >
          if is_largest_nearby(blocks, at) { <b>{steps}</b> }
        </span>
      } else {
        <span class="all-day source-{block.source.name}"><b>{steps}</b>" with no times"</span>
      }
    }
  </div>
}

// Counts that are written too close together would run into each other, so the largest has its say.
fn is_largest_nearby(blocks: [Block], at: Size) -> Bool {
  block = blocks[at]
  blocks.all(
    other => (middle(other) - middle(block)).abs() >= 65
      or (other.steps, middle(other)) <= (block.steps, middle(block))
  )
}

fn middle(block: Block) -> Int { block.span.map(span => (span.from + span.to) / 2) else 0 }

// From 06:00 to 22:00, or wider if a record needs it.
fn axis_for(records: [Record]) -> Scale {
  spans = records.filter_map(record => record.span) + [Span { from: 6 * 60, to: 22 * 60 }]
  low = spans.map(span => span.from / tick_minutes).min() else panic("there's a span")
  high = spans.map(span => span.to.ceil_div(tick_minutes)).max() else panic("there's a span")
  Scale { low: low * tick_minutes, high: high * tick_minutes }
}
