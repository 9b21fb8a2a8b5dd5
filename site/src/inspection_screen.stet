// The checklist that an inspector fills in as they walk. Each mark and note is saved as it's made.
import calls { Seen }
import locale
import notices { Notices }
import router
import typing
import widgets/dialog
import ../../share/presses
import ../../share/standing { Mark }
import ../../share/visit_kind { visit_title }
import ../../src/inspection { Line, Marks, SeenMark, Sheet }
import ./inspection_line { LineCard }
import ./last_taps
import ./layout { BackLink, Shell }
import ./line_keys
import ./marking { TapKind, current_mark, current_rating, lost_tap }
import ./notes
import ./photo_parts { has_unsent_photo }

view InspectionScreen(site_id: Text) at "/sites/{site_id}/inspect" in Shell {
  live sheet = await Server.inspection.sheet(site_id)

  task tidy_up {
    await last_taps.forget_ended_visits(except: copy @sheet.walk)
  }

  <title>"Inspecting {@sheet.site}"</title>
  <div class="stack reading">
    <hgroup>
      <BackLink href="/sites/{site_id}">{@sheet.site}</BackLink>
      <h1>{visit_title(@sheet.number, @sheet.kind)}</h1>
      <p>"Started {locale.date_time(@sheet.started)}. Nothing counts until it's finished."</p>
    </hgroup>
    if not @sheet.is_mine { <TakeOver sheet={@sheet}/> }

    // There's just one loop, so a line keeps its focus if a new fix moves it to the top.
    for index, line in @sheet.lines key line.stop.item_id {
      if @sheet.lines.get(index - 1).map(previous => heading(previous)) != heading(line) {
        <h2 class="group">{heading(line)}</h2>
      }
      <LineCard walk={@sheet.walk} line={line} is_mine={@sheet.is_mine}/>
    }
    if @sheet.is_mine {
      <FinishBar sheet={@sheet} on.check={check_all_is_saved(@sheet)}/>
    }
  </div>
}

fn heading(line: Line) -> Text {
  if line.stop.has_fix { return "Claimed fixes to check first" }
  if line.stop.is_open { "Still open from earlier visits" } else { line.stop.area }
}

view TakeOver(sheet: Sheet) {
  action take_over() {
    skip if running

    detail = "The marks so far will stay, and the report will be in your name."
    if await dialog.confirm(
      "Take over from {sheet.inspector}?",
      detail: detail,
      accept: "Take it over",
    ) {
      await Server.inspection.take_over(sheet.walk, _press: presses.new())
    }
  }

  <div class="card row spread">
    <p>"{sheet.inspector} is making this {sheet.kind.noun}."</p>
    <button on.click={take_over()}>"Take over"</button>
  </div>
}

// The titles of the items to mark again, or if there are none, of those to rate again.
data ToTapAgain { kind: TapKind, titles: List<Text> }

fn to_tap_again(sheet: Sheet) -> ToTapAgain? {
  lost = sheet.lines.filter_map(line => {
    lost_tap(sheet.walk, line).map(tap => (tap.kind, copy line.stop.title))
  })

  kind = try TapKind.all.first_where(it => lost.any(tap => tap.0 == it))
  ToTapAgain { kind, titles: lost.filter(tap => tap.0 == kind).map(tap => copy tap.1) }
}

fn check_all_is_saved(sheet: Sheet) {
  if to_tap_again(sheet) is some(ToTapAgain { kind, titles }) {
    fail calls.invalid(
      "Not every {kind.name} is saved. {kind.verb} these again: {locale.list(titles)}."
    )
  }

  if sheet.lines.any(line => has_unsent_photo(sheet.walk, line.stop.item_id)) {
    fail calls.invalid("A photo hasn't been sent yet. Wait for it, or remove it.")
  }
}

// An action keeps the sheet that it began with, so `on.check` has the screen check the latest one.
view FinishBar(sheet: Sheet, on.check) {
  live marks: Marks = sheet.lines.map(line => SeenMark {
    item_id: line.stop.item_id,
    mark: current_mark(sheet.walk, line),
    rating: current_rating(sheet.walk, line),
  })

  live marked = @marks.count(it => it.mark is not none)
  live unsaved = to_tap_again(sheet)
  live is_saving = not Server.inspection.set_mark.pending.is_empty()
    or not Server.inspection.rate.pending.is_empty()

  action finish() {
    skip if running

    await on.check()
    (walk, seen) = (copy sheet.walk, copy @marks)
    if not await dialog.confirm(
      "Finish this {sheet.kind.noun}?",
      detail: summary(seen),
      accept: "Finish",
    ) {
      return
    }

    if not await notes.saver.finish_saving(prefix: line_keys.prefix(walk)) {
      fail calls.invalid("A note hasn't been saved, so the visit wasn't finished.")
    }

    // A tap that's on its way may yet be lost, and another tab may have lost one meanwhile.
    await until not @is_saving
    await on.check()

    // allow(unchecked-edit): The marks change as they work, and they've just confirmed these.
    number = await Server.inspection.finish(walk, Seen.of(seen))
    router.replace("/sites/{walk.site_id}/visits/{number}")
  }

  action discard() {
    skip if running

    walk = copy sheet.walk
    detail = "Its marks and notes will be deleted."
    if await dialog.confirm(
      "Discard this {sheet.kind.noun}?",
      detail: detail,
      accept: "Discard it",
      is_destructive: true,
    ) {
      await Server.inspection.discard(walk)
      router.replace("/sites/{walk.site_id}")
    }
  }

  <div class="card finish-bar">
    // Left to themselves, notices would go at the foot of the window, on top of the bar.
    <Notices class="notices"/>
    <Notices status class="notices is-status"/>
    <div class="row">
      <div class="grow titled">
        <strong>"{@marked} of {@marks.size} marked"</strong>
        <progress aria-label="Items marked" value={@marked} max={@marks.size}></progress>
        <small>
          if @is_saving {
            "Saving…"
          } else if @unsaved is some(ToTapAgain { kind, titles }) {
            "{titles.size.with_noun("{kind.name} isn't", "{kind.name}s aren't")} saved"
          } else if not notes.has_strays {
            <typing.Status texts={notes.saver}/>
          }
        </small>
      </div>
      <button class="ghost" on.click={discard()}>"Discard"</button>
      <button class="primary" on.click={finish()}>"Finish {sheet.kind.noun}"</button>
    </div>
  </div>
}

fn summary(marks: Marks) -> Text {
  counts = Mark.all.map(kind => "{marks.count(it => it.mark == kind)} {kind.title.lower_ascii()}")
  unmarked = marks.count(it => it.mark is none)
  warning = if unmarked == 0 {
    ""
  } else {
    " {unmarked.with_noun("item", "items")} with no mark will be recorded as not seen."
  }

  "{counts.join(", ")}.{warning} A finished visit can't be changed."
}
