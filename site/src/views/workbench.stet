import widgets/tabs
import ../rules/plan { Plan }
import ./booklet { Booklet }
import ./color_panel { ColorPanel }
import ./own_arrows { OwnArrows }
import ./sheets { Sheets }
import ./spine { Spine }
import ./summary { Summary }
import ./ticket { Ticket }
import ./tips { Tips }
import ../viewer { Screen }

pub view Workbench(plan: Plan) {
  <Summary plan={plan}/>
  <div>
    <OwnArrows>
      <tabs.Tabs
        id="screens"
        aria-label="Views of the job"
        items={Screen.all}
        selected={viewer.screen}
        on.select={viewer.show(value)}
      >
        view label(screen) { {screen.label} }
      </tabs.Tabs>
    </OwnArrows>
    <tabs.Panel id="screens">
      match viewer.screen {
        :booklet => <BesideColor plan={plan}>
          <Booklet plan={plan}/><Spine plan={plan}/>
        </BesideColor>
        :sheets => <BesideColor plan={plan}><Sheets plan={plan}/></BesideColor>
        :ticket => <Ticket plan={plan}/>
      }
    </tabs.Panel>
  </div>
}

view BesideColor(plan: Plan, children: view()) {
  <div class="workbench">
    <div class="column">children()</div>
    <div class="column"><ColorPanel plan={plan}/><Tips plan={plan}/></div>
  </div>
}
