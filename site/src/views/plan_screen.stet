// The season's plan, beside what it means for later seasons.
import ./forecast_panel { CommitmentsPanel, ForecastPanel }
import ./hours_panel { HoursPanel }
import ./work_order { WaitingList, WorkOrder }

pub view PlanScreen() {
  <div class="plan">
    <div class="screen"><HoursPanel/><WorkOrder/><WaitingList/></div>
    <div class="screen"><ForecastPanel/><CommitmentsPanel/></div>
  </div>
}
