// The form that adds a wheel or a tire to the stock. Each field is checked by its type.
import router
import unicode
import widgets/dialog
import widgets/toasts
import ./lines
import ./parts { BoltPattern, Name, Tire, Wheel }
import ./shelves
import ./stock { Count, Kind, Price, Refusal }

const longest_name = 40

pub view NewLineDialog(kind: Kind, on.close) {
  var problem: Text? = none
  var has_entries = false

  task guard_entries {
    run while @has_entries

    await router.ask_before_leaving("Discard this {kind.name}?")
  }

  action ask_to_close() {
    skip if running

    if not @has_entries
        or await dialog.confirm(
          "Discard this {kind.name}?",
          accept: "Discard",
          decline: "Keep editing",
          is_destructive: true,
        ) {
      await on.close()
    }
  }

  fn add_wheel(wheel: Wheel, count: Count, price: Price) {
    await add(wheel.name, name => await lines.add_wheel(Wheel { ..wheel, name }, count, price))
  }

  fn add_tire(tire: Tire, count: Count, price: Price) {
    if tire.narrowest_rim > tire.widest_rim {
      @problem = "The narrowest rim can't be wider than the widest."
      return
    }

    await add(tire.name, name => await lines.add_tire(Tire { ..tire, name }, count, price))
  }

  fn add(typed_name: Name, add_line: fn(Name) fails Refusal | shelves.Unsaved) {
    name: Name = unicode.trim(typed_name)
    if name.char_count() > longest_name {
      @problem = "A name has {longest_name} characters at most."
      return
    }

    await add_line(name) catch refusal {
      @problem = match refusal {
        Refusal(_) => "That {kind.name} is already listed. Change its count instead."
        shelves.Unsaved(why) => why.message()
      }

      return
    }

    toasts.show("The {kind.name} was added to the stock.", kind: :success)
    await on.close()
  }

  <dialog.AlertDialog aria-label="New {kind.name}" on.close={ask_to_close()}>
    <h2>"New {kind.name}"</h2>
    <form
      on.input={(@problem, @has_entries) = (none, true)}
      on.submit={match kind {
        :wheel => await add_wheel(form)
        :tire => await add_tire(form)
      }}
    >
      <div class="whole"><Field label="Brand and model" name="name" autofocus/></div>
      match kind {
        :wheel => <WheelFields/>
        :tire => <TireFields/>
      }
      <Field label="In stock" name="count" inputmode="numeric" value="4"/>
      <Field label="Yen each" name="price" inputmode="numeric"/>
      if @problem is some(message) {
        <p class="alert danger whole" role="alert">{message}</p>
      }
      <footer class="whole">
        <button type="button" on.click={on.close()}>"Cancel"</button>
        <button class="primary">"Add to stock"</button>
      </footer>
    </form>
  </dialog.AlertDialog>
}

view WheelFields() {
  <Field label="Diameter, inches" name="diameter" inputmode="numeric" placeholder="e.g. 17"/>
  <Field label="Width, inches" name="width" inputmode="decimal" placeholder="e.g. 7.5"/>
  <Field label="Offset, mm" name="offset" placeholder="e.g. 45"/>
  <div>
    <label>
      "Bolt pattern"
      <select name="bolts" value="">
        <option value="">"Choose…"</option>
        for pattern in BoltPattern.all {
          <option value={pattern.name}>{pattern.label}</option>
        }
      </select>
    </label>
  </div>
  <Field label="Center bore, mm" name="bore" inputmode="decimal" placeholder="e.g. 73.1"/>
  <Field label="Load rating, kg" name="max_load" inputmode="numeric" placeholder="e.g. 690"/>
}

view TireFields() {
  <Field label="Width, mm" name="width" inputmode="numeric" placeholder="e.g. 215"/>
  <Field label="Aspect ratio" name="aspect" inputmode="numeric" placeholder="e.g. 45"/>
  <Field
    label="Rim diameter, inches"
    name="rim_diameter"
    inputmode="numeric"
    placeholder="e.g. 17"
  />
  <Field label="Load index" name="load_index" inputmode="numeric" placeholder="e.g. 91"/>
  <Field
    label="Narrowest rim, inches"
    name="narrowest_rim"
    inputmode="decimal"
    placeholder="e.g. 7.0"
  />
  <Field label="Widest rim, inches" name="widest_rim" inputmode="decimal" placeholder="e.g. 8.0"/>
}

// A field's message is put after its label, so the two share a cell of the form's grid.
view Field(label: Str, ...input) {<div><label>{label}<input .../></label></div>}
