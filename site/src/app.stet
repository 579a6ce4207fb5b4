import widgets/toasts
import ./views/tickets { Tickets }

view Page() {
  <main class="flow">
    <h1>"Cutting Room Weight Check"</h1>
    <Tickets/>
    <toasts.ToastList/>
  </main>
}
