// The director's list of instruments.
import ../../src/instruments
import ./layout { Field, Shell }

view InstrumentsScreen() at "/instruments" in Shell {
  live all = await Server.instruments.list()

  <title>"Instruments"</title>
  <main class="flow">
    <h1>"Instruments"</h1>
    <ul class="list">
      for instrument in @all { <li>{instrument.name}</li> }
    </ul>
    <form
      on.submit={
        await Server.instruments.add(form)
        form.reset()
      }
    >
      <Field label="Name" name="name" required/>
      <button class="primary">"Add"</button>
    </form>
  </main>
}
