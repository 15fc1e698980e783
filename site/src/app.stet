import ./sidebar { Sidebar }
import ./stage { Stage }
import ./timeline { Timeline }
import ./transport { Transport }

view Page() {
  <div class="page dark">
    <header class="masthead">
      <h1>"Hoops in Step"</h1>
      <p class="muted">
        "Pin figures to the timeline. Every hoop finds a steady speed that gets it there."
      </p>
    </header>
    <main>
      <div class="desk">
        <Stage/>
        <section class="time" aria-label="Timeline">
          <Transport/>
          <Timeline/>
        </section>
        <Sidebar/>
      </div>
    </main>
  </div>
}
