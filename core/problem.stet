// Everything that the recorder can refuse or fail with.

pub type Problem =
  | disk_failed
  | needs_mount
  | not_formatted
  | wrong_size
  | damaged(Size)
  | blocks_too_small
  | segments_too_large
  | disk_too_small
  | too_many_channels
  | frame_too_large
  | name_too_long(Size)
  | name_taken
  | no_such_channel
  | too_many_incidents
  | empty_incident
  | no_such_incident
  | clock_went_back
  | partial_frame
  | out_of_order
  | in_the_future
  | backward
  | full
  | not_recorded

pub Problem is Shown {
  fn text(self) -> Text {
    match self {
      :disk_failed => "the disk failed"
      :needs_mount => "an earlier write failed, so the disk has to be mounted again"
      :not_formatted => "the disk hasn't been formatted for a recorder"
      :wrong_size => "the disk isn't the size that it was when it was formatted"
      :damaged(block) => "block {block} is damaged"
      :blocks_too_small => "a block must have 64 bytes, and 33 more than an eighth of max_channels"
      :segments_too_large => "a segment must be smaller than 4 GiB, so lower segment_blocks"
      :disk_too_small => "the layout leaves no room on the disk for a segment"
      :too_many_channels => "the disk already has its max_channels"
      :frame_too_large => "a frame has to fit in a segment"
      :name_too_long(limit) => "this disk's blocks have room for a name of {limit} bytes"
      :name_taken => "that name is in use"
      :no_such_channel => "that channel isn't on this disk"
      :too_many_incidents => "the disk already has its max_incidents"
      :empty_incident => "an incident needs at least one tick and one channel"
      :no_such_incident => "no incident has that name"
      :clock_went_back => "the clock can't go back"
      :partial_frame => "the sound isn't a whole number of frames"
      :out_of_order => "the sound or the report starts before the channel's recording ends"
      :in_the_future => "the sound or the report ends after the recorder's clock"
      :backward => "the report ends before it starts"
      :full => "the disk is full of incidents and guaranteed history"
      :not_recorded => "that isn't a stretch of time between the channel's start and the clock"
    }
  }
}
