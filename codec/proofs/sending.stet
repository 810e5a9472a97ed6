// How a sender keeps to the model, both from its start and after `send` has failed.
part of compressor

internal spec fn Compressor.model(self) -> StreamModel {
  StreamModel { settings: @settings, coder: @coder.model(), checksum: @checksum, count: @count }
}

// Whether this end's state and all that it has sent are the model's for its blocks.
internal spec fn Compressor.follows_model(self, settings: Settings) -> Bool {
  opaque

  @settings == settings
    and are_blocks(@blocks, settings)
    and frame.stays_sound(settings, @blocks)
    and @model() == first_state(settings).after_all(@blocks)
    and if @has_opened {
      @sent == frame.opening(settings) + first_state(settings).frames_for(@blocks)
    } else {
      @sent == [] and @blocks == []
    }
}

// Where a sender once was. Its opening counts as sent, since nothing goes ahead of that.
internal spec data Start { model: StreamModel, blocks: [[u8]], sent: [u8], owes_restart: Bool }

internal spec fn Compressor.here(self) -> Start {
  sent = if @has_opened { @sent } else { @sent + frame.opening(@settings) }
  Start { model: @model(), blocks: @blocks, sent, owes_restart: @owes_restart() }
}

// Whether its state and all that it has sent since then are the model's for its new blocks, which
// begin with any restart that was owed. Unlike `follows_model`, this can hold after a loss.
internal spec fn Compressor.goes_on_from(self, start: Start) -> Bool {
  opaque

  if not start.blocks.is_prefix_of(@blocks) { return false }

  added = @blocks[start.blocks.size..]
  @model() == start.model.after_all(added)
    and @sent == start.sent + start.model.frames_for(added)
    and if start.owes_restart {
      if added.size == 0 { @owes_restart() } else { added[0] == [] }
    }
}
