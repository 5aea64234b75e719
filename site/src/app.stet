import site
import ./desk
import ./views/job_form { JobForm }
import ./views/workbench { Workbench }

const config = site.Config { base: "./" }

view Page() {
  <div class="app">
    <header class="masthead">
      <span class="inks" aria-hidden="true"><i></i><i></i><i></i></span>
      <h1>"Booklet Binding Chooser"</h1>
    </header>
    <JobForm/>
    <main>
      if desk.planned is some(planned) {
        <Workbench plan={planned}/>
      } else {
        <div class="empty" role="alert">
          <h2>"No binding can hold this book"</h2>
          <p>"Choose thinner paper or fewer pages, or split it into two volumes."</p>
        </div>
      }
    </main>
  </div>
}
