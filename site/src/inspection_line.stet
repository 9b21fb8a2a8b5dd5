// One item of a visit, with its buttons and its note.
import icons { Icon }
import typing
import ../../share/standing { Mark }
import ../../share/urgency { Severity }
import ../../src/inspection { Line, WalkId }
import ./fault_parts { FaultStory }
import ./labels { FaultBadges }
import ./line_keys
import ./marking { LostTap, current_mark, current_rating, lost_tap }
import ./notes
import ./photo_parts { PhotoField, has_unsent_photo }

pub view LineCard(walk: WalkId, line: Line, is_mine: Bool) {
  live stop = line.stop
  live mark = current_mark(walk, line)
  live field = line_keys.of(walk, @stop.item_id)
  live note = notes.saver.get(@field, line.note)

  // A routine pass needs no remark, but one that closes a fault may deserve it.
  live takes_evidence = (@mark is some(chosen) and (chosen is not :passed or @stop.is_open))
    or line.note.revision > 0
    or not @note.is_empty()
    or not line.photo_ids.is_empty()
    or has_unsent_photo(walk, @stop.item_id)

  <article class="card stack line">
    <div class="line-top">
      <div class="titled">
        <h3>{@stop.title}</h3>
        <small>
          if @stop.is_open { {@stop.area} }
          if @stop.is_open and not @stop.guidance.is_blank() { ". " }
          {@stop.guidance}
        </small>
      </div>
      <MarkButtons walk={walk} line={line} chosen={@mark} is_mine={is_mine}/>
    </div>
    if current_rating(walk, line) is some(rating) {
      <RatingButtons walk={walk} line={line} chosen={rating} is_mine={is_mine}/>
    }
    if is_mine and lost_tap(walk, line) is some(lost) {
      <p class="alert danger">{warning(lost, @mark)}</p>
    }
    if is_mine and line.has_own_fix {
      <p class="alert warning">
        "You claimed this fix, so only another inspector can pass it."
        if line.mark == :passed { " Change this mark, or have one of them finish the visit." }
      </p>
    }
    if is_mine and line.has_stale_pass {
      <p class="alert warning">"This pass is more than seven days old. Mark this item again."</p>
    }
    if line.fault is some(fault) {
      <FaultBadges label={fault.label} is_failed_repair={fault.is_failed_repair}/>
      <FaultStory site_id={walk.site_id} fault={fault}/>
      if not @stop.is_routine {
        <small class="muted">
          "This is off the site's checklist, and is listed until it passes."
        </small>
      }
    }
    if line.has_unchecked_fix {
      <p class="alert warning">
        "This fix came in after your mark. If you check it, mark the item again. Otherwise it waits for the next visit."
      </p>
    }
    if @takes_evidence {
      <textarea
        aria-label="Note on {@stop.title}"
        placeholder={prompt(@mark else :not_seen)}
        maxlength="1000"
        readonly={not is_mine}
        value={@note}
        on.input={notes.saver.set(@field, line.note, value)}
      ></textarea>
      <typing.Problem texts={notes.saver} field={@field} saved={line.note}/>
      <PhotoField
        walk={walk}
        item_id={@stop.item_id}
        title={@stop.title}
        ids={line.photo_ids}
        is_mine={is_mine}
      />
    }
  </article>
}

fn warning(lost: LostTap, mark: Mark?) -> Text {
  problem = if lost.kind is :mark { "that isn't what's saved" } else { "that rating isn't saved" }

  // Only a failure has buttons to rate it with.
  remedy = if mark == :failed { lost.kind } else { :mark }
  "You chose “{lost.choice}”, but {problem}. {remedy.verb} this item again."
}

table prompt(mark: Mark) -> Str {
  :passed   => "Anything to add?"
  :failed   => "What's wrong, and where?"
  :not_seen => "Why couldn't you see it?"
}

view MarkButtons(walk: WalkId, line: Line, chosen: Mark?, is_mine: Bool) {
  <div class="marks">
    for mark in Mark.all key mark {
      <button
        class="{mark.name}"
        aria-label="{line.stop.title}: {mark.title}"
        aria-pressed={chosen == mark}
        disabled={not is_mine or (mark is :passed and line.has_own_fix)}
        on.click={marking.send(walk, line, mark)}
      >
        match mark {
          :passed => <Icon name={icons.check}/>
          :failed => <Icon name={icons.x}/>
          :not_seen => <Icon name={icons.eye_off}/>
        }
        {mark.title}
      </button>
    }
  </div>
}

view RatingButtons(walk: WalkId, line: Line, chosen: Severity, is_mine: Bool) {
  <div class="line-top">
    <small class="muted">"How bad is it?"</small>
    <div class="marks ratings">
      for rating in Severity.all key rating {
        <button
          class="{rating.name}"
          aria-label="{line.stop.title}: {rating.title}"
          aria-pressed={chosen == rating}
          disabled={not is_mine}
          on.click={marking.send_rating(walk, line, rating)}
        >
          {rating.title}
        </button>
      }
    </div>
  </div>
}
