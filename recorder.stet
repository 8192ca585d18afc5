// A file system for endless multichannel recording.
//
// Each channel is a file that's addressed by time. Every call that reads or writes needs a provider
// of disk.BlockDevice. It has to be the same disk each time, and no other recorder may be using it.
//
// This file has just the public calls, each with its claims. What they rely on is in parts/.

pub module

must only panic explicitly
must terminate

part parts/helpers, parts/marking, parts/terms, parts/lemmas

import ./core/channel { Channel, all_fit, recorded_ticks, sync_all }
import ./core/geometry
import ./core/incident { SavedIncident, check_name, holds_match, is_rising, is_valid_table }
import ./core/mount
import ./core/pauses
import ./core/playback
import ./core/problem
import ./core/recycling { Demand, Victim, keeps_protected }
import ./core/segment
import ./core/slots
import ./core/tape { Tape }
import ./core/time
import ./core/timeline { Segment }
import ./core/volume { Volume }
import ./disk { BlockDevice }

pub type Content = playback.Content
pub type FrameSize = segment.FrameSize
pub type Layout = geometry.Layout
pub type Piece = playback.Piece
pub type Problem = problem.Problem
pub type Span = time.Span
pub type Tick = time.Tick

// Refers to a channel of one disk.
pub type ChannelId { number: u32 }
pub ChannelId is Equal

pub data ChannelInfo {
  name: Text,
  frame_size: FrameSize,
  history: Tick,

  // When the channel was added, and when its last sound ended. The next write can start at `end`.
  start: Tick,
  end: Tick,
}

pub data Incident { name: Text, span: Span, channels: List<ChannelId> }

// Whether the recorder has all of an incident so far. Time before a channel was added counts as
// missed. One that's partly recycled may be partly missed too.
pub type Marked = whole | partly_missed | partly_recycled

// What one channel carried during an incident.
pub data Track { channel: ChannelId, pieces: List<Piece> }

// It's unique because a copy would hand out the same segments twice.
pub unique type Recorder {
  volume: Volume,
  channels: List<Channel> = [],
  incident_table: List<SavedIncident?>,
  free_slots: List<Size>,

  // Whether the clock hasn't been set since a mount.
  is_down: Bool = false,
}
  claim @channels.size <= @volume.geometry.layout.max_channels
  claim @incident_table.size == @volume.geometry.layout.max_incidents
  claim is_valid_table(@incident_table, @volume, @channels.size)

  // A failed write can stop a change halfway, and then only a mount is allowed.
  claim @volume.has_failed or all_fit(@channels, @volume)
  claim every slot in @free_slots { slot < @volume.geometry.segment_count }
  claim @volume.has_failed or slots.are_shared_out(@volume, @channels, @free_slots)

  // The channels hold the incidents that are marked, and no others.
  claim holds_match(@channels, @incident_table)

  // Only a write or a clear changes which segments there are, and nothing changes a history.
  claim every pub method except [write, clear] {
    @channels.size >= old @channels.size
      and slots.has_same_segments(@channels[..old @channels.size], old @channels)
  }
  claim every pub method {
    @channels.size >= old @channels.size and every position, was in old @channels {
      @channels[position].timeline.history == was.timeline.history
    }
  }

  // Only a write, a report or the end of downtime changes what's missed.
  claim every pub method except [write, report_missed, advance_to] {
    @channels.size >= old @channels.size and every position, was in old @channels {
      @channels[position].missed.stretches == was.missed.stretches
    }
  }
  claim every pub method except [advance_to] { @is_down == old @is_down }

  // A clock that ran ahead would expire history, so only the caller moves it.
  claim every pub method except [advance_to] { @volume.now == old @volume.now }

  claim every pub method except [mark_incident, release_incident] {
    @incident_table == old @incident_table
  }

  // The next mount only keeps an incident's segments if its record is still there.
  claim every pub method except [mark_incident, release_incident] {
    before BlockDevice.write(block, bytes) {
      not (old @volume.geometry).touches_incidents(block, bytes.size)
    }
  }

// Erases the disk, and starts the clock at `now`.
pub fn Recorder.format(layout: Layout = Layout {}, now: Tick = 0) -> Recorder fails Problem
    uses BlockDevice {
  volume = Volume.format(layout, now)
  count = volume.geometry.segment_count
  Recorder {
    volume,
    incident_table: List.filled(layout.max_incidents, none),
    free_slots: List.filled_by(count, position => count - 1 - position),
  }
}

// Opens a formatted disk, however its last use ended. It reads every block of index.
//
// Every channel has missed the time from the last sync up to where `advance_to` first sets the
// clock.
pub fn Recorder.mount() -> Recorder fails Problem uses BlockDevice {
  claim if succeeds { result.is_down }

  var volume = Volume.open()
  var channels = mount.load_channels(edit volume)
  free_slots = mount.load_segments(edit volume, edit channels)
  incident_table = mount.load_incidents(edit volume, edit channels)
  spec with_segments = channels
  mount.load_missed(edit volume, edit channels)
  was_torn = volume.discard_torn_sync(recorded_ticks(channels))
  mount.note_downtime(volume, edit channels)
  proof slots.keeping_segments(volume, with_segments, channels, free_slots)

  // New sound could make up the ticks that a torn sync lost, and it would then look finished.
  var recorder = Recorder { volume, channels, incident_table, free_slots, is_down: true }
  if was_torn { recorder.sync() }
  recorder
}

// Makes the sound and the missed time so far, and the clock, safe from a power cut. Call it as
// often as you can't afford to lose more, and before you drop the recorder. Other changes are safe
// once they return.
pub fn Recorder.sync(edit self) fails Problem uses BlockDevice {
  claim old @volume.has_failed or succeeds or fails :disk_failed

  @check_health()
  sync_all(edit @volume, edit @channels)
  proof slots.keeping_segments(@volume, old @channels, @channels, @free_slots)
}

pub fn Recorder.now(self) -> Tick { @volume.now }

// Moves the clock, which guaranteed history is measured from. It can never be moved back. The first
// call after a mount ends the downtime, so the time that it skips is missed on every channel.
pub fn Recorder.advance_to(edit self, now: Tick) fails Problem {
  claim fails == (now < old @volume.now)
  claim @volume.now == if succeeds { now } else { old @volume.now }
  claim @is_down == (fails and old @is_down)
  claim if old @is_down and not @volume.has_failed and Span.of(old @volume.now, now) is some(span) {
    every position, was in old @channels { @channels[position].has_noted(was, @volume, span) }
  } else {
    identical(@channels, old @channels)
  }

  if now < @volume.now { fail Problem.clock_went_back }
  skipped = Span.of(@volume.now, now)
  @volume.now = now
  if not @is_down { return }

  @is_down = false
  if skipped is some(span) and not @volume.has_failed {
    for position in 0..@channels.size {
      invariant @channels.size == old @channels.size and every i, was in old @channels {
        if i < position {
          @channels[i].has_noted(was, @volume, span)
        } else {
          identical(@channels[i], was)
        }
      }

      @note_missed(position, span)
    }
  }
}

pub fn Recorder.segment_count(self) -> Size { @volume.geometry.segment_count }

// How many segments hold no sound. On a disk that has been running a while, it's usually 0.
pub fn Recorder.free_segments(self) -> Size { @free_slots.size }

// It's false for a disk in an older format, where time that was missed plays as silence.
pub fn Recorder.keeps_missed_time(self) -> Bool { @volume.geometry.keeps_missed_time }

// Adds a channel that starts now. Its latest `history` ticks will never be recycled.
pub fn Recorder.add_channel(
  edit self,
  name: Str,
  history: Tick,
  frame_size: FrameSize = 1,
) -> ChannelId fails Problem uses BlockDevice {
  claim if succeeds {
    @channels.get(result.number) is some(channel)
      and result.number == old @channels.size
      and (channel.name, channel.frame_size, channel.start) == (name, frame_size, @volume.now)
      and channel.timeline.history == history
  }

  @check_health()
  if @find_channel(name) is not none { fail Problem.name_taken }
  if @channels.size >= @volume.geometry.layout.max_channels { fail Problem.too_many_channels }

  number = u32(@channels.size)
  @channels.push(Channel.create(edit @volume, number, name, frame_size, history))
  ChannelId { number }
}

pub fn Recorder.find_channel(self, name: Str) -> ChannelId? {
  ChannelId { number: (try @channels.first_where(channel => channel.name == name)).number }
}

// Every channel, in the order that they were added.
pub fn Recorder.channel_ids(self) -> List<ChannelId> {
  @channels.map(channel => ChannelId { number: channel.number })
}

pub fn Recorder.channel_info(self, id: ChannelId) -> ChannelInfo fails Problem {
  channel = @channels[@position_of(id)]
  ChannelInfo {
    name: channel.name,
    frame_size: channel.frame_size,
    history: channel.timeline.history,
    start: channel.start,
    end: channel.timeline.end,
  }
}

// Records sound that starts at `at`, one frame to a tick. The time since the channel's last sound
// becomes silence. The sound has to have ended by the recorder's clock.
//
// On a full disk, this recycles the oldest segments that are neither held by an incident nor within
// guaranteed history. If too few qualify, it fails with :full. The sound's time is then missed,
// and nothing else changes.
pub fn Recorder.write(edit self, id: ChannelId, at: Tick, sound: [u8]) fails Problem
    uses BlockDevice {
  claim keeps_protected(@channels, old @channels, old @volume.now)

  // No segment is lost if it has a tick of a marked incident, or of guaranteed history.
  claim @has_kept_what_it_must(old self)

  // Nor is any block of such a segment written, unless it's the one that this channel is filling.
  claim before BlockDevice.write(block, bytes) {
    every slot: Size {
      if (old @volume.geometry).touches(block, bytes.size, slot) {
        not (old self).must_leave(id.number, slot)
      }
    }
  }

  // No protected tick starts to play as recycled, even if it's silence that no segment has yet.
  claim if succeeds { @has_spared_protected_ticks(old self) }

  // A good write is taken unless the disk is full or fails, and a bad one changes nothing.
  claim if (old self).accepts(id, at, sound.size) {
    succeeds or fails :full or fails :disk_failed
  } else {
    fails and identical(self, old self) and BlockDevice.write never called
  }

  // It's only :full if no choice of the segments that qualify would make room.
  claim if fails :full {
    (old self).demand(id, at, sound.size) is some(demand) and demand.cannot_be_met()
  }

  claim if fails :full {
    BlockDevice.write never called
      and (old self).demand(id, at, sound.size) is some(demand)
      and @has_only_missed(old self, id.number, demand.span)
  }

  // However many pauses the open segment has, sound that fits there takes no other.
  claim if succeeds and (old self).demand(id, at, sound.size) is some(demand) {
    if demand.span.ticks() <= (old @channels)[id.number].spare_frames(old @volume, at) {
      @free_slots == old @free_slots and recycling.has_lost(@channels, old @channels, [])
    }
  }

  // The segments that go are the oldest that qualify, and it stops once it has room.
  claim if succeeds and (old self).demand(id, at, sound.size) is some(demand) {
    any victims: List<Victim> {
      demand.is_right_choice(victims) and recycling.has_lost(@channels, old @channels, victims)
    }
  }

  // Its sound, and the silence that leads up to it, are all in segments.
  claim if succeeds and (old self).demand(id, at, sound.size) is some(demand) {
    timeline = @channels[id.number].timeline
    timeline.end == demand.span.end
      and every tick in (old @channels)[id.number].timeline.end..timeline.end {
        not timeline.is_recycled(tick)
      }
  }

  // A write that's taken adds no missed time, and only takes away its own channel's, between the
  // last pause and the write's end. If it recycles none of that channel's segments, the last pause
  // is the one that it follows, or else is where it was.
  claim if succeeds and (old self).demand(id, at, sound.size) is some(demand) {
    @has_only_filled(old self, id.number, demand.span)
  }

  claim if sound.is_empty() { identical(self, old self) }

  // Sound that's never read can't be moved, so there's no defragmenting.
  claim BlockDevice.read never called

  proof holds_are_the_incidents(self)
  @check_health()
  position = @position_of(id)
  channel = @channels[position]
  frames = sound.size / channel.frame_size
  if frames * channel.frame_size != sound.size { fail Problem.partial_frame }
  if at < channel.timeline.end { fail Problem.out_of_order }
  if at + frames > @volume.now { fail Problem.in_the_future }
  if frames == 0 { return }

  span = Span { start: at, end: at + frames }
  spec demand = @demand_of(position, span)
  proof other_slots_may_change(self, position)
  prove @demand(id, at, sound.size) is some(same) and identical(same, demand)
  victims = if frames > channel.room_at(@volume, at) { @make_room(position, span) } else { [] }
  prove demand.is_right_choice(victims)
  prove recycling.are_removed(@channels, old @channels, victims)
  spec before = @channels
  spec were_free = @free_slots
  @channels[position].append(edit @volume, edit @free_slots, span, sound)
  proof slots.taking_some(@volume, before, @channels, were_free, @free_slots, position)
  prove recycling.has_lost(@channels, old @channels, victims)
}

// Frees a channel's segments whose time is wholly from `start` up to `end`, and returns how many.
// That time then plays as recycled, even after a power cut. A segment stays if it has a tick of an
// incident or of guaranteed history.
//
// This isn't a secure wipe. The sound stays on the disk until it's recorded over.
pub fn Recorder.clear(edit self, id: ChannelId, start: Tick, end: Tick) -> Size fails Problem
    uses BlockDevice {
  // It takes the same time as playback, and a bad call changes nothing.
  claim if (old self).can_play(id, start, end) {
    succeeds or fails :disk_failed
  } else {
    fails and identical(self, old self) and BlockDevice.write never called
  }

  // The segments that go are the channel's that are wholly in the stretch, and needn't be kept.
  claim if succeeds { @has_lost_just_the_unwanted(old self, id, start, end) }
  claim if succeeds { @free_slots.size == old @free_slots.size + result }

  // Even if the disk fails, no segment of an incident or of guaranteed history is lost.
  claim keeps_protected(@channels, old @channels, old @volume.now)

  // It writes to no block of a segment that stays.
  claim before BlockDevice.write(block, bytes) {
    every position, was in old @channels {
      every segment: Segment {
        if was.timeline.has(segment)
            and (old @volume.geometry).touches(block, bytes.size, segment.slot) {
          (old self).is_unwanted(position, segment, id, start, end)
        }
      }
    }
  }

  // Only ticks of the stretch start to play as recycled, and no protected one does. No recycled
  // tick comes back, and the next write may start where it could.
  claim if succeeds { @has_only_recycled_within(old self, id, start, end) }

  proof holds_are_the_incidents(self)
  @check_health()
  position = @position_of(id)
  if not @channels[position].start <= start <= end <= @volume.now { fail Problem.not_recorded }

  victims = recycling.choose_within(@channels, @volume.now, position, start, end)
  recycling.recycle_all(edit @volume, edit @channels, edit @free_slots, victims)
  victims.size
}

// Says that a channel wasn't being heard from `start` up to `end`, as when a radio's link is down.
// Like sound, it has to be in order and not ahead of the clock, and a sync makes it safe.
pub fn Recorder.report_missed(edit self, id: ChannelId, start: Tick, end: Tick) fails Problem {
  claim succeeds
    == (not old @volume.has_failed
      and (old @channels).get(id.number) is some(channel)
      and channel.timeline.end <= start <= end <= old @volume.now)

  claim if succeeds and start < end {
    @has_only_missed(old self, id.number, Span { start, end })
  } else {
    identical(self, old self)
  }

  @check_health()
  position = @position_of(id)
  if end < start { fail Problem.backward }
  if start < @channels[position].timeline.end { fail Problem.out_of_order }
  if end > @volume.now { fail Problem.in_the_future }
  if Span.of(start, end) is some(span) { @note_missed(position, span) }
}

// Returns what was on a channel from `start` up to `end`, as pieces that cover that time in order.
// Neighboring pieces are never of the same kind. It makes at most two reads for each block of
// index, and a segment has one of those for each blockful of bursts.
pub fn Recorder.play(self, id: ChannelId, start: Tick, end: Tick) -> List<Piece> fails Problem
    uses BlockDevice {
  claim BlockDevice.write never called
  claim if @can_play(id, start, end) {
    succeeds or fails :disk_failed or fails :damaged(_)
  } else {
    fails
  }

  claim if succeeds { playback.covers(result, start, end) }
  claim if succeeds { playback.are_labeled(result, @channels[id.number]) }

  // If the indexes and sound that it finds are what was recorded, it plays exactly that.
  claim every tape: Tape {
    if succeeds and tape.is_stored(@channels[id.number]) {
      tape.plays_as(result, @channels[id.number].frame_size)
    }
  }

  @check_health()
  channel = @channels[@position_of(id)]
  if not channel.start <= start <= end <= @volume.now { fail Problem.not_recorded }

  var pieces = List<Piece>(), at = start
  while at < end {
    decreases end - at

    // The claims hold of the pieces so far.
    invariant playback.reach(pieces, at) and playback.are_labeled(pieces, channel)
    invariant every tape: Tape {
      if tape.is_stored(channel) { tape.plays_as(pieces, channel.frame_size) }
    }

    at = playback.play_some(@volume, channel, Span { start: at, end }, edit pieces)
  }

  pieces
}

// Returns what was on a channel at one moment, in at most two reads.
pub fn Recorder.seek(self, id: ChannelId, moment: Tick) -> Content fails Problem uses BlockDevice {
  claim BlockDevice.read.calls.size <= 2
  claim BlockDevice.write never called
  claim if @can_play(id, moment, moment + 1) {
    succeeds or fails :disk_failed or fails :damaged(_)
  } else {
    fails
  }

  claim if succeeds {
    piece = Piece { span: Span { start: moment, end: moment + 1 }, content: result }
    channel = @channels[id.number]
    playback.is_labeled(piece, channel) and every tape: Tape {
      if tape.is_stored(channel) { tape.has_piece(piece, channel.frame_size) }
    }
  }

  @check_health()
  channel = @channels[@position_of(id)]
  if not channel.start <= moment < @volume.now { fail Problem.not_recorded }

  var pieces = List<Piece>()
  _ = playback.play_some(@volume, channel, Span { start: moment, end: moment + 1 }, edit pieces)

  // There's just one piece, so what holds of the pieces holds of the answer.
  prove playback.covers(pieces, moment, moment + 1)
  prove pieces.size > 0 and pieces[0].span == Span { start: moment, end: moment + 1 }
  prove playback.is_labeled(pieces[0], channel)
  prove every tape: Tape {
    if tape.is_stored(channel) { tape.has_piece(pieces[0], channel.frame_size) }
  }

  pieces.remove(0).content
}

// Returns the spans of the pieces that `play` would call missed. It reads indexes, but no sound.
pub fn Recorder.missed(self, id: ChannelId, start: Tick, end: Tick) -> List<Span> fails Problem
    uses BlockDevice {
  claim BlockDevice.write never called and segment.read_saved_sound never called
  claim if @can_play(id, start, end) {
    succeeds or fails :disk_failed or fails :damaged(_)
  } else {
    fails
  }

  // If the indexes that it finds are what was recorded, it has just the ticks that play as missed.
  claim every tape: Tape {
    if succeeds and tape.is_stored(@channels[id.number]) {
      every tick: Int {
        pauses.has_tick(result, tick)
          == (start <= tick < end and pauses.is_missed(tape, @channels[id.number], tick))
      }
    }
  }

  @check_health()
  channel = @channels[@position_of(id)]
  if not channel.start <= start <= end <= @volume.now { fail Problem.not_recorded }

  span = Span.of(start, end) else return []
  pauses.missed_during(@volume, channel, span)
}

// Keeps the time from `start` up to `end` on these channels, until the incident is released. It may
// end in the future, and overlap others. If some of it's already gone, the rest is still kept.
//
// It syncs, and its answer is about the time so far, so write the sound up to the clock first.
pub fn Recorder.mark_incident(
  edit self,
  name: Str,
  start: Tick,
  end: Tick,
  channels: [ChannelId],
) -> Marked fails Problem uses BlockDevice {
  claim if fails { @incident_table == old @incident_table }

  // A good mark is taken unless the disk fails, and a bad one writes nothing.
  claim if (old self).can_mark(name, start, end, channels) {
    succeeds or fails :disk_failed
  } else {
    fails and BlockDevice.write never called
  }

  // The incident that goes in the table is the one that was saved.
  claim if succeeds {
    any SavedIncident.save(saved, _) returned _ {
      saved.name == name and @incident_table[saved.number] == saved
    }
  }

  // It's :partly_recycled exactly if some of it has been recycled.
  claim if succeeds {
    (result is :partly_recycled) == (old self).has_recycled_any(channels, start, end)
  }

  // It's only :whole if each channel was there for all of it.
  claim if succeeds and result is :whole {
    every id in channels { (old @channels)[id.number].start <= start }
  }

  // It takes an empty place in the table, and has the name, time and channels that were asked for.
  claim if succeeds {
    any number, entry in @incident_table {
      entry is some(saved)
        and (old @incident_table)[number] is none
        and @incident_table == (old @incident_table).with_item_at(number, entry)
        and saved.name == name
        and saved.span.start == start
        and saved.span.end == end
        and every id: ChannelId { saved.channels.has(id.number) == channels.has(id) }
    }
  }

  @check_health()
  if start >= end or channels.is_empty() { fail Problem.empty_incident }
  for id in channels { _ = @position_of(id) }
  check_name(@volume, name)
  if @find_incident(name) is not none { fail Problem.name_taken }
  number = @incident_table.find_where(entry => entry is none) else fail Problem.too_many_incidents

  incident = SavedIncident {
    number,
    name,
    span: Span { start, end },
    channels: numbers_of(channels),
  }

  // This may read the disk, so it comes before anything changes.
  marked = @completeness_of(channels, incident.span)

  // The sound goes first, so that a saved incident never lacks what had been recorded of it.
  @sync()
  incident.save(edit @volume)
  incident.hold(edit @channels)
  proof slots.keeping_segments(@volume, old @channels, @channels, @free_slots)
  @incident_table[number] = incident
  prove @incident_table == (old @incident_table).with_item_at(number, @incident_table[number])
  marked
}

// Lets an incident's segments be recycled in their turn, unless something else keeps them.
pub fn Recorder.release_incident(edit self, name: Str) fails Problem uses BlockDevice {
  claim if fails { @incident_table == old @incident_table }

  // An incident that's there is released unless the disk fails. Otherwise nothing is written.
  claim if not old @volume.has_failed and (old self).has_incident(name) {
    succeeds or fails :disk_failed
  } else {
    fails and BlockDevice.write never called
  }

  // Its own record is erased, and no other.
  claim if succeeds { Volume.write_record returned _ }
  claim before Volume.write_record(_, block, payload) {
    payload.is_empty() and any number, entry in old @incident_table {
      entry?.name == name and block == 1 + (old @volume.geometry).layout.max_channels + number
    }
  }

  // One incident with that name goes, and no other.
  claim if succeeds {
    any number, entry in old @incident_table {
      entry is some(saved)
        and saved.name == name
        and @incident_table == (old @incident_table).with_item_at(number, none)
    }
  }

  @check_health()
  incident = copy (@find_incident(name) else fail Problem.no_such_incident)
  incident.erase(edit @volume)
  incident.release(edit @channels)
  proof slots.keeping_segments(@volume, old @channels, @channels, @free_slots)
  @incident_table[incident.number] = none
}

// Every incident, in order of their starts and then their names.
pub fn Recorder.incidents(self) -> List<Incident> {
  var incidents = @incident_table.filter_map(entry => {
    saved = try entry
    channels = saved.channels.map(number => ChannelId { number })
    Incident { name: saved.name, span: saved.span, channels }
  })

  incidents.sort_by(incident => (incident.span.start, incident.name[..]))
  incidents
}

// Plays each of an incident's channels, as far as the incident has been recorded so far.
pub fn Recorder.play_incident(self, name: Str) -> List<Track> fails Problem uses BlockDevice {
  claim BlockDevice.write never called

  @check_health()
  incident = @find_incident(name) else fail Problem.no_such_incident
  incident.channels.map(number => {
    channel = ChannelId { number }
    part = @channels[number].recorded_part(incident.span, @volume.now)
    pieces = if part is some(span) { @play(channel, span.start, span.end) } else { [] }
    Track { channel, pieces }
  })
}
