// What one desk has said about a file.
import /src/files { DeskView }

pub view DeskCard(desk: DeskView) {
  <article class="card desk" aria-label={desk.name}>
    <h3>{desk.name}</h3>
    <small>{desk.officers.join(", ")}</small>
  </article>
}
