import icons { Icon }
import ../text/entry_lines { Kind }

pub view KindIcon(kind: Kind) {
  match kind {
    :pickup => <Icon name={icons.clipboard_list}/>
    :repack => <Icon name={icons.package_open}/>
    :handover => <Icon name={icons.signature}/>
    :reading => <Icon name={icons.thermometer}/>
    :delivery => <Icon name={icons.flask_conical}/>
  }
}
