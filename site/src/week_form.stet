// Where the assistant sets their usual week.
import editing { Draft }
import locale
import text_search
import widgets/combobox { Combobox }
import widgets/toasts
import ../../src/hours
import ../../src/schedule { Week, Weekday }
import ./layout { Field }

pub const weekdays: List<Weekday> = [1, 2, 3, 4, 5, 6, 7]

pub view WeekForm(queue_id: Text, week: Week) {
  var draft = Draft.of(week)

  <form
    edits={edit @draft}
    key={queue_id}
    on.submit={
      await Server.hours.set_week(queue_id, form)
      toasts.show("Your hours are saved.", kind: :success)
    }
  >
    <fieldset>
      <legend>"Working days"</legend>
      <div class="row">
        for day in weekdays key day {
          <label>
            <input type="checkbox" value={day} checked={edit @draft.days}/>
            {locale.weekday_name(day, short: true)}
          </label>
        }
      </div>
    </fieldset>
    <div class="pair">
      <Field label="From" type="time" value={edit @draft.starts_at} required/>
      <Field label="Until" type="time" value={edit @draft.ends_at} required/>
    </div>
    <ZoneField zone={edit @draft.zone}/>
    <footer><button class="primary">"Save hours"</button></footer>
  </form>
}

view ZoneField(edit zone: Draft<Text>) {
  live zones = Server.hours.zones()
  live matches =
    (@zones else []).filter(name => text_search.contains(name, @zone.text().replace(" ", "_")))

  <div>
    <label>
      "Time zone"
      <Combobox
        text={@zone.text()}
        options={@matches}
        form-part={edit @zone}
        on.input={@zone.set(value)}
        on.pick={@zone.set(value)}
      >
        view row(name) { {name} }
      </Combobox>
    </label>
  </div>
}
