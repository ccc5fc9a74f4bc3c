// How a machine is named wherever it's listed.
import icons { Icon }
import ../../share/records { MachineKind }

pub view KindIcon(kind: MachineKind) {
  <span class="kind-icon">
    match kind {
      :generator => <Icon name={icons.zap}/>
      :compactor => <Icon name={icons.weight}/>
      :pump => <Icon name={icons.droplets}/>
      :compressor => <Icon name={icons.wind}/>
      :lighting => <Icon name={icons.lightbulb}/>
      :heater => <Icon name={icons.flame}/>
      :lift => <Icon name={icons.forklift}/>
      :other => <Icon name={icons.wrench}/>
    }
  </span>
}

pub view MachineLabel(tag: Str, name: Str, kind: MachineKind, href: Href? = none) {
  <div class="machine-label">
    <KindIcon kind={kind}/>
    <div>
      if href is some(address) { <a href={address}>{tag}</a> } else { <strong>{tag}</strong> } " "
      <small>{name}</small>
    </div>
  </div>
}
