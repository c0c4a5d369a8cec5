// The rooms, and what the family needs from them before it can move in.
import extra/sortable { Sortable }
import ../planner/first_rooms
import ../rules/changes
import ../rules/house { House, People, Room, RoomId, people_wanted }
import ../state
import ../wording
import ./forms { AddButton, EditButton, FormDialog, Intro, NameField, SavedNumber, Wanted }

pub view RoomsTab() {
  var editing: RoomId? = none
  live ready = first_rooms.ready_rooms(state.house)

  <NeedsPanel/>
  <section>
    <Intro
      title="Rooms"
      text="The plan picks which to finish first. After the move, it finishes the others in this order, which you can change by dragging."
    >
      <AddButton label="Add a room" on.click={@editing = RoomId(state.new_id())}/>
    </Intro>
    if state.house.rooms.is_empty() {
      <p class="panel empty">"Add each room that the finished house will have."</p>
    } else {
      <Sortable
        class="rooms"
        items={state.house.rooms}
        id={room => room.id}
        name={room => room.name}
        label="Rooms"
        on.move={state.change(it => value.apply(edit it.rooms, room => room.id))}
      >
        view row(room) {
          <RoomRow room={room} is_ready={@ready.has(room.id)} on.edit={@editing = room.id}/>
        }
      </Sortable>
    }
    if @editing is some(id) {
      <RoomForm key={id} id={id} saved={state.house.room(id)} on.close={@editing = none}/>
    }
  </section>
}

view NeedsPanel() {
  needs = state.house.needs

  <section>
    <Intro
      title="Before you can stop renting"
      text="The less you need on the first night, the sooner it comes."
    />
    <div class="panel fields">
      <label>
        "People who need a place to sleep"
        <SavedNumber
          label="People who need a place to sleep"
          saved={needs.beds}
          accept={number => People.of(number)}
          wanted={people_wanted}
          on.save={state.change(it => it.needs.beds = value)}
        />
      </label>
      <label>
        <input
          type="checkbox"
          checked={needs.kitchen}
          on.change={state.change(it => it.needs.kitchen = checked)}
        />
        "We need somewhere to cook"
      </label>
      <label>
        <input
          type="checkbox"
          checked={needs.toilet}
          on.change={state.change(it => it.needs.toilet = checked)}
        />
        "We need a toilet"
      </label>
    </div>
  </section>
}

fn describe(house: House, room: Room) -> Text {
  var facts = List<Text>()
  if room.sleeps > 0 { facts.push("sleeps {room.sleeps}") }
  if room.has_kitchen { facts.push("cooking") }
  if room.has_toilet { facts.push("toilet") }
  if room.is_required { facts.push("a must for the move") }
  jobs = house.jobs.count(job => job.room == room.id)
  facts.push(if jobs == 0 { "no jobs of its own" } else { jobs.with_noun("job", "jobs") })
  facts.join(" · ")
}

view RoomRow(room: Room, is_ready: Bool, on.edit) {
  counts = state.house.counts(room.id)

  <div class="room">
    <div><strong>{room.name}</strong> <small>{describe(state.house, room)}</small></div>
    if not counts {
      <span class="badge warning">"Needs a job"</span>
    } else if is_ready {
      <span class="badge success">"Ready"</span>
    } else if state.outlook is :planned(plan)
        and plan.schedule.move is some(move)
        and move.rooms.has(room.id) {
      <span class="badge primary">"Finish first"</span>
    }
    <EditButton name={room.name} on.click={on.edit()}/>
    if not counts {
      <small class="hint">
        "Give it a job that you can't move in without. If the room already stands, pin that job."
      </small>
    }
  </div>
}

view RoomForm(id: RoomId, saved: Room?, on.close) {
  var opened = saved
  var name = saved?.name else ""
  var sleeps: People? = saved?.sleeps else 0
  var has_kitchen = saved?.has_kitchen else false
  var has_toilet = saved?.has_toilet else false
  var is_required = saved?.is_required else false
  var copy_from: Int? = none
  live own_jobs = state.house.jobs.filter(job => job.room == id).map(job => job.name)
  live models = state.house.rooms.filter(room => state.house.jobs.any(job => job.room == room.id))

  fn save() {
    room = Room {
      id,
      name: @name.trim(),
      sleeps: @sleeps else 0,
      has_kitchen: @has_kitchen,
      has_toilet: @has_toilet,
      is_required: @is_required,
    }

    is_saved = state.change(it => {
      changes.put_room(edit it, room, @opened)
      if @models.first_where(other => Int(other.id) == @copy_from) is some(model) {
        changes.copy_jobs(edit it, model, room, state.new_id())
      }
    })

    if is_saved { on.close() }
  }

  <FormDialog
    title={if saved is none { "New room" } else { "Edit room" }}
    can_remove={saved is not none}
    on.save={save()}
    on.remove={if state.change(it => changes.remove_room(edit it, id)) { on.close() }}
    on.close={on.close()}
  >
    <div class="fields">
      <NameField name={edit @name} example="Main bedroom"/>
      <label>
        "People it can sleep"
        <input name="sleeps" inputmode="numeric" value={edit @sleeps} required/>
      </label>
      <Wanted field="sleeps" text={people_wanted}/>
    </div>
    <label><input type="checkbox" checked={edit @has_kitchen}/>"We can cook here"</label>
    <label><input type="checkbox" checked={edit @has_toilet}/>"It has a toilet"</label>
    <label><input type="checkbox" checked={edit @is_required}/>"We won't move in without it"</label>
    if not @own_jobs.is_empty() {
      <p class="muted">"Removing this room also removes {wording.list(@own_jobs)}."</p>
    } else if not @models.is_empty() {
      <label>
        "Give it the same jobs as"
        <select value={edit @copy_from}>
          <option value="">"No other room"</option>
          for room in @models { <option value="{Int(room.id)}">{room.name}</option> }
        </select>
      </label>
    }
  </FormDialog>
}
