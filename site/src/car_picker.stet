// The row of cars to choose from.
import ./cars { Model, car_of }
import ./garage

pub view CarPicker() {
  <div class="cars" role="group" aria-label="Car model">
    for model in Model.all {
      <button
        class="plain car"
        aria-label={model.title}
        aria-pressed={model == garage.model}
        on.click={garage.choose_model(model)}
      >
        <Silhouette model={model}/>
        <span>
          <strong>{model.title}</strong>
          <small>"{model.body} · {car_of(model).bolts.label}"</small>
        </span>
      </button>
    }
  </div>
}

data Profile { body: Literal, windows: Literal, front_hub: Int, rear_hub: Int }

fn profile_of(model: Model) -> Profile {
  match model {
    :mame => Profile {
      body: "M17 36V25q0-3 4-4l6-2 7-13q1-2 4-2h39q4 0 4 4l1 28z",
      windows: "M32 19l6-11h16v11zM57 19V8h19v11z",
      front_hub: 28,
      rear_hub: 72,
    }
    :tsubame => Profile {
      body: "M9 36v-8q0-4 6-5l12-3 15-10q3-2 8-2h24q5 0 8 5l6 10v13z",
      windows: "M34 20l11-8h11v8zM59 20v-8h15l5 8z",
      front_hub: 25,
      rear_hub: 75,
    }
    :hayate => Profile {
      body: "M2 36v-6q0-3 7-4l23-3 15-8q4-2 12-2t15 4l11 5 12-2-1 16z",
      windows: "M40 23l10-6h14l11 6z",
      front_hub: 21,
      rear_hub: 77,
    }
    :nagare => Profile {
      body: "M2 36v-8q0-3 6-4l20-3 13-9q3-2 8-2h16q5 0 8 3l10 7 12 2q3 1 3 4v10z",
      windows: "M35 21l9-7h10v7zM57 21v-7h11l9 7z",
      front_hub: 20,
      rear_hub: 78,
    }
    :kujira => Profile {
      body: "M2 36V25q0-3 5-4l11-3L31 5q2-2 6-2h54q5 0 5 5l2 28z",
      windows: "M25 18l10-11h12v11zM50 18V7h20v11zM73 18V7h18l1 11z",
      front_hub: 19,
      rear_hub: 79,
    }
    :kamoshika => Profile {
      body: "M3 33V22q0-3 5-4l20-2 10-10q2-2 6-2h40q4 0 6 4l6 10v15z",
      windows: "M34 16l8-8h13v8zM58 16V8h14v8zM75 16V8h9l4 8z",
      front_hub: 21,
      rear_hub: 78,
    }
  }
}

view Silhouette(model: Model) {
  profile = profile_of(model)

  <svg viewBox="0 0 100 44" aria-hidden="true">
    <path class="body" d={profile.body}/>
    <path class="windows" d={profile.windows}/>
    for hub in [profile.front_hub, profile.rear_hub] {
      <circle class="tire" cx={hub} cy="35" r="8.5"/>
      <circle class="windows" cx={hub} cy="35" r="3.5"/>
    }
  </svg>
}
