import widgets/tabs
import ../desk { Screen }
import ../rules/plan { Plan }
import ./booklet { Booklet }
import ./color_panel { ColorPanel }
import ./own_arrows { OwnArrows }
import ./sheets { Sheets }
import ./spine { Spine }
import ./summary { Summary }
import ./ticket { Ticket }
import ./tips { Tips }

pub view Workbench(plan: Plan) {
  <Summary plan={plan}/>
  <div>
    <OwnArrows>
      <tabs.Tabs
        id="screens"
        aria-label="Views of the job"
        items={Screen.all}
        selected={desk.screen}
        on.select={desk.show(value)}
      >
        view label(screen) { {screen.label} }
      </tabs.Tabs>
    </OwnArrows>
    <tabs.Panel id="screens">
      match desk.screen {
        :booklet => <BesideColor plan={plan}>
          <Booklet plan={plan}/><Spine plan={plan}/>
        </BesideColor>
        :sheets => <BesideColor plan={plan}><Sheets plan={plan}/></BesideColor>
        :ticket => <Ticket plan={plan}/>
      }
    </tabs.Panel>
  </div>
}

view BesideColor(plan: Plan, children: view()) {
  <div class="workbench">
    <div class="column">children()</div>
    <div class="column"><ColorPanel plan={plan}/><Tips plan={plan}/></div>
  </div>
}
