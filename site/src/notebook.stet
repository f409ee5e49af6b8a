// The page of your notebook that lists the neighbors.
import ./art/faces { Portrait }
import ./art/ink { Sole }
import ./rules/habits { Resident }
import ./words/cast
import ./words/prints { habit_name }

pub view Entry(resident: Resident, ...li) {
  <li class="entry" data-resident={resident.name} ...>
    <Portrait resident={resident}/>
    <div class="particulars">
      <h3>
        <Sole tread={resident.tread}/>
        <span class="name">{cast.name(resident)}</span>
        <small>" {resident.name}"</small>
      </h3>
      <ul class="habits">
        for habit in resident.habits() { <li>{habit_name(habit)}</li> }
      </ul>
    </div>
  </li>
}
