// The season's plan.
import ./hours_panel { HoursPanel }
import ./work_order { WaitingList, WorkOrder }

pub view PlanScreen() {
  <div class="screen">
    <HoursPanel/>
    <WorkOrder/>
    <WaitingList/>
  </div>
}
