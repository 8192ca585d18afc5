// Everything that the recorder can refuse or fail with.

pub type Problem =
  | disk_failed
  | needs_mount
  | not_formatted
  | damaged(Size)
  | blocks_too_small
  | segments_too_large
  | disk_too_small

pub Problem is Shown {
  fn text(self) -> Text {
    match self {
      :disk_failed => "the disk failed"
      :needs_mount => "an earlier write failed, so the disk has to be mounted again"
      :not_formatted => "the disk hasn't been formatted for a recorder"
      :damaged(block) => "block {block} is damaged"
      :blocks_too_small => "a block must have 64 bytes, and 33 more than an eighth of max_channels"
      :segments_too_large => "a segment must be smaller than 4 GiB, so lower segment_blocks"
      :disk_too_small => "the layout leaves no room on the disk for a segment"
    }
  }
}
