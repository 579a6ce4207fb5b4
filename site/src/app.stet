import widgets/toasts
import ./views/summary { Summary }
import ./views/tickets { Tickets }

view Page() {
  <div class="page">
    <h1>"Cutting Room Weight Check"</h1>
    <main>
      <div class="glance"><Summary/></div>
      <div class="work"><Tickets/></div>
    </main>
    <toasts.ToastList/>
  </div>
}
